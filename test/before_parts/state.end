
2003505389 18327 32 2 5037
