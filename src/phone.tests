// Inspectors read the guide on site, on a phone. These scenes need a layout, so they use Chromium.
import test_tabs { css }
import server/scenarios
import ./account { signed_in }
import ./firm { add_defect }
import ./main { play }

with scenarios, test_tabs

test "a defect with a long name fits a phone" {
  play(() => {
    chief = signed_in("chief")
    tab = chief.open_tab("/defects/{add_defect(chief, "Spalling/delamination/honeycombing")}")
    tab.resize(360, 740)
    expect not tab.overflows_horizontally(css("html"))
  })
}
