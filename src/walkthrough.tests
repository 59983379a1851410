// Follows the example in README.md, press by press.
import test_tabs { BrowserTab, css, open_tab }
import server/scenarios { checkpoint, wait }
import ./account { mailed_code, sign_in_by_form }
import ./main { play }
import ./passes { shown_route }
import ./visit_mail { mail_count }

with scenarios, test_tabs

// Returns her own window, once she has signed in there.
fn invite_ann(office: BrowserTab) -> BrowserTab {
  since = checkpoint()
  office.click("People")
  office.click("Invite someone")
  office.type("Their name", "Ann")
  office.type("Their email", "ann@example.com")
  office.click("Invite")

  anns = open_tab("/reset#{mailed_code("ann", since)}", browser: "private")
  anns.type("Password", "her-own-password")
  anns.click("Set password")
  anns.click("Sign in with it")
  sign_in_by_form(anns, "ann", "her-own-password")
  anns
}

test "the README's example goes as it says" {
  set_time_limit(2m)
  play(() => {
    office = open_tab("/")
    sign_in_by_form(office, "keeper", "a-password")
    office.click("Ponds")
    for name in ["Spring", "Cedar", "Mill"] {
      office.click("Add a pond")
      office.type("Name", name)
      office.click("Add pond")
    }

    anns = invite_ann(office)
    anns.click(css("main a", text: "Plan a visit"))
    anns.type("Day of your visit", "2027-03-08")
    for name in ["Mill", "Spring", "Cedar"] { anns.click(name) }
    anns.click("Get my pass")
    expect shown_route(anns) == ["Spring", "Cedar", "Mill"]

    office.click("Moves")
    office.click("Record a move")
    office.type("From pond", "Spring")
    office.type("To pond", "Cedar")
    office.type("How many fish", "5")
    office.click("Record move")

    since = checkpoint()
    office.click("Quarantines")
    office.click("Quarantine a pond")
    office.type("Pond", "Spring")
    expect office.is_visible("From Spring to Cedar on Mar 1")
    office.click("Set quarantine")
    wait(15s)
    expect shown_route(anns) == ["Mill"]
    expect anns.screen().contains("Left out while closed: Spring and Cedar.")
    expect mail_count("ann", since) == 1

    office.click("Clear this pond")
    office.click("Clear it")
    wait(15s)
    expect shown_route(anns) == ["Spring", "Cedar", "Mill"]
  })
}
