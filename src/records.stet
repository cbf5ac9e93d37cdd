// The rows that the server saves. A form shows the message that follows each `where`.

pub type UserName = Text
  where not it.is_blank() and it.char_count() <= 100, "Enter a name of up to 100 characters."

pub type Serial = Text
  where not it.is_blank() and it.char_count() <= 40, "Enter a serial number of up to 40 characters."

pub type Line = Text where it.char_count() <= 200, "Keep this to 200 characters."

pub data Gauge { serial: Serial, model: Line, is_retired: Bool = false }
