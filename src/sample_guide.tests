import test_tabs { css, open_tab }
import server/scenarios { checkpoint }
import ./firm { mailed_code, sign_in_by_form }
import ./main { play }

test "README.md's example ends with an illustration and a disputed boundary"
    with scenarios, test_tabs {
  play(() => {
    (tab, since) = (open_tab("/"), checkpoint())
    sign_in_by_form(tab, "chief", "a-password")
    tab.click("Load the sample guide")
    tab.click("People")
    for name in ["Ann", "Bo", "Cy"] {
      tab.type("Their name", name)
      tab.type("Their email", "{name.lower_ascii()}@example.com")
      tab.click("Invite")
    }

    for (login, second_grade) in [("ann", "Minor"), ("bo", "Minor"), ("cy", "Serious")] {
      tab.visit("/reset#{mailed_code(login, since)}")
      tab.type("Password", "try-the-guide")
      for button in ["Set password", "Sign in with it"] { tab.click(button) }
      sign_in_by_form(tab, login, "try-the-guide")
      tab.click(css("nav a[href='/grade']"))
      for button in ["Start grading", "Minor", "Give my final grade", "Next example"] {
        tab.click(button)
      }

      expect tab.has_text(css("blockquote"), "A 2 mm stepped crack")
      tab.click(second_grade)
      tab.click("Give my final grade")
    }

    tab.click("Sign out")
    sign_in_by_form(tab, "chief", "a-password")
    expect tab.has_text(css(".grade-minor .illustration"), "A hairline crack")
    tab.click("Boundaries")
    expect tab.texts(css(".worst h2")) == ["Cracks in masonry: between minor and serious"]
  })
}
