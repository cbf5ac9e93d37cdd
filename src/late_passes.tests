// No correction of a gauge brings a valve to rest on late passes.
import tasks
import server/scenarios
import ./checks
import ./main { play }
import ./recalls { check }
import ./summer { Summer, after_summer }
import ./testing/requests { correcting_gauge }
import ./testing/users { signed_in }

// The test was recorded with H.
fn expect_to_wait(shop: Summer, number: Int) {
  expect shop.ann.send(correcting_gauge(number, shop.g)) fails e
    and e.message.contains("needs a retest with a sound gauge")
  expect shop.report(number).test.gauge == "H" and shop.report(number).corrections.is_empty()
}

fn move_to_g(shop: Summer, number: Int) {
  shop.ann.send(correcting_gauge(number, shop.g))
  expect shop.report(number).test.gauge == "G"
}

test "the pass that let a late one in keeps its gauge until the retest, even an admin's"
    with scenarios {
  play(() => {
    opened = after_summer()
    shop = Summer { ..opened, ann: each(copy opened.ann, signed_in("admin")) }
    _ = shop.fail_g()
    first = shop.record(shop.a, shop.h, "08-01", each(9.0, 5.3))
    _ = shop.record(shop.a, shop.g, "08-02", 9.0)
    expect_to_wait(shop, first)

    _ = shop.record(shop.a, shop.h, "10-01", 9.0)
    move_to_g(shop, first)
  })
}

test "of two late passes on one day, only the first to be corrected moves" with scenarios {
  play(() => {
    shop = after_summer()
    _ = shop.fail_g()
    passes = [shop.record(shop.a, shop.h, "08-01", 9.0), shop.record(shop.a, shop.h, "08-01", 9.0)]
    first = each(0, 1)
    move_to_g(shop, passes[first])
    expect_to_wait(shop, passes[1 - first])
  })
}

test "of two late passes that are corrected at once, one moves" with scenarios {
  play(() => {
    shop = after_summer()
    _ = shop.fail_g()
    passes = [shop.record(shop.a, shop.h, "08-01", 9.0), shop.record(shop.a, shop.h, "08-01", 9.0)]
    replies = tasks.map_index(2, i => shop.ann.post_call(correcting_gauge(passes[i], shop.g)))
    expect replies.map(it => it.status()).sorted() == [200, 400]
  })
}

test "a late pass still waits once its failure has been entered again" with scenarios {
  play(() => {
    shop = after_summer()
    mistyped = shop.fail_g()
    late = shop.record(shop.a, shop.h, "08-01", 9.0)
    _ = check(shop.olga, shop.g, each("09-01", "09-02"), error: 0.4)
    shop.olga.send(Server.checks.withdraw(mistyped, "It says 0.40"))
    expect_to_wait(shop, late)
  })
}

test "a failure that's only withdrawn holds up no pass" with scenarios {
  play(() => {
    shop = after_summer()
    mistaken = shop.fail_g()
    pass = shop.record(shop.a, shop.h, "08-01", 9.0)
    shop.olga.send(Server.checks.withdraw(mistaken, "Wrong gauge"))
    move_to_g(shop, pass)
  })
}

test "a pass that was recorded before the failure was entered moves, and stands" with scenarios {
  play(() => {
    shop = after_summer()
    pass = shop.record(shop.a, shop.h, "08-01", 9.0)
    _ = shop.fail_g()
    move_to_g(shop, pass)
    expect shop.report(pass).test.verdict is :stands and shop.status(shop.a) is :in_date
  })
}

test "a later pass moves if it's then recalled, or its valve needed no retest" with scenarios {
  play(() => {
    shop = after_summer()
    _ = shop.fail_g()
    is_close = each(true, false)
    pass = if is_close {
      shop.record(shop.a, shop.h, "08-01", 5.3)
    } else {
      shop.record(shop.b, shop.h, "08-01", 9.0)
    }

    move_to_g(shop, pass)
    expect shop.report(pass).test.verdict == if is_close { :recalled } else { :stands }
    expect shop.retest_list() == ["A"]
  })
}
