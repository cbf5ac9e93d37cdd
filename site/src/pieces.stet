// Small pieces that several screens draw.
import icons { Icon }
import locale
import time { Date }
import widgets/dialog
import ../../share/pressure { Pressure, Psi }

pub fn date_or_dash(day: Date?) -> Text { day.map(it => locale.date(it)) else "—" }

pub fn signed(psi: Psi) -> Text {
  if psi < 0 { "−{psi.abs()}" } else { "+{psi}" }
}

pub fn reading_text(psi: Pressure?) -> Text { psi.map(it => "{it} psi") else "Not taken" }

pub view PrintButton() {
  <button class="wide-only" on.click={Window.print()}><Icon name={icons.printer}/>"Print"</button>
}

pub view Badge(label: Str, tone: Literal) { <span class="badge {tone}">{label}</span> }

// A serial or a phone number, which doesn't break at its hyphens if it can have a line to itself.
pub view Unbroken(text: Str) { <span class="unbroken">{text}</span> }

// One entry in a `<dl class="facts">`.
pub view Fact(label: Str, children: view()) { <div><dt>{label}</dt><dd>children()</dd></div> }

// `on.change` is told whether the valve or gauge should now be retired.
pub view RetireButton(is_retired: Bool, question: Str, detail: Str, on.change: Bool) {
  if is_retired {
    <button on.click={await on.change(false)}>"Put back in service"</button>
  } else {
    <button
      class="ghost"
      on.click={
        if await dialog.confirm(question, detail: detail, accept: "Retire it") {
          await on.change(true)
        }
      }
    >
      "Retire"
    </button>
  }
}
