// What has to be true of every form. These find the forms by pressing each button on the staff's
// screens, so they cover one that's added later too.
import test_tabs { BrowserTab, css, role }
import server/scenarios
import ./lines
import ./vault { Cast, harvest, play_on_9_january, promised, record_test, rescue, sow, start_test }

with scenarios, test_tabs

// HV-1 has two tests, a request that's ready, and a grow-out at each step. HV-2 is being tested.
fn busy_vault(cast: Cast) {
  record_test(cast, sprouted: 40, on: "2026-07-01")
  _ = promised(cast, 20)
  for _ in 0..3 { rescue(cast) }

  for number in [2, 3] { sow(cast, number, 10) }
  harvest(cast, 3, 90)
  vault.add_line(cast, "HV-2", lines.tested(10, on: "2026-06-01"))
  _ = start_test(cast.curator, 20, code: "HV-2")
}

const screens: List<Text> = [
  "/", "/lines", "/lines/HV-1", "/lines/HV-2", "/requests", "/requests/DRY/1", "/testing",
  "/greenhouse",
]

// `look` is given each open form, and the name of the button that opened it.
fn visit_forms(tab: BrowserTab, look: fn(Str)) {
  for address in screens {
    tab.visit(address)
    for control in tab.screen().split('[').list()[1..] {
      name = control.cut(']').0
      if name == "Sign out" or tab.count(role(:button, name)) != 1 { continue }
      tab.click(role(:button, name))
      if tab.count(css("dialog[open]")) > 0 { look(name) }
      tab.visit(address)
    }
  }
}

test "every date in a form starts empty, and is required" {
  set_time_limit(120s)
  play_on_9_january(cast => {
    busy_vault(cast)
    (tab, date) = (cast.curator.open_tab("/"), css("input[type=date]"))
    var dated = List<Text>(), wrong = List<Text>()
    visit_forms(tab, button => {
      if tab.count(date) == 0 { return }
      dated.push(button)
      if tab.value(date) != "" or tab.attribute(date, "required") is none { wrong.push(button) }
    })

    expect wrong.is_empty()
    expect Set.of(dated).size >= 3
  })
}

// The buttons whose forms do nothing to a packet or its grow-outs, or which ask for the line.
const codeless: List<Text> = [
  "Add a line", "Add a bench", "Resize North", "Decline", "Book a grow-out", "Rescue",
]

// Only a code is unique. Both lines here are named Bere.
test "every row that names a line, and every form that acts on one, shows its code" {
  set_time_limit(120s)
  play_on_9_january(cast => {
    busy_vault(cast)
    tab = each(cast.curator, cast.manager).open_tab("/")
    var wrong = List<Text>(), forms = 0
    for address in screens {
      tab.visit(address)
      rows = tab.texts(css("main tr, main li, main hgroup"))
      wrong.extend(rows.filter(row => row.contains("Bere") and not row.contains("HV-")))
    }

    visit_forms(tab, button => {
      if codeless.any(start => button.starts_with(start)) { return }
      forms += 1
      if not tab.has_text(css("dialog[open]"), "HV-") { wrong.push(button) }
    })

    expect wrong.is_empty()
    expect forms >= 5
  })
}
