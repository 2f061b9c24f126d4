// Scenes run the real main on a simulated network, disk and clock. Those in this file negotiate
// through the page.
import test_tabs { css }
import server/scenarios
import ./account { joined }  // so that stet eval has it
import ./negotiations { anns_prado }

// Starts the server and runs a scene. Put any settings that the server needs here, as in "LIMIT=5".
pub fn play(scene: fn()) {
  settings: [Str] = [
    "ADMIN_EMAIL=admin@example.com",
    "ADMIN_PASSWORD=a-password",
    "SMTP={scenarios.mail_relay_address("smtp")}",
    "MAIL_FROM=app@example.com",
    "SITE_URL=https://app.example",
  ]

  scenarios.run(main, settings: settings, scene)
}

test "a buyer sees what an offer is worth as they write it, and can't go past the last safe day"
    with scenarios, test_tabs {
  play(() => {
    (_, car) = anns_prado()
    tab = joined("bo").open_tab("/cars/{car}")
    tab.type("Handover day", "2027-03-26")
    tab.type("Your price (AED)", "0")
    tab.click("Send offer")
    expect tab.is_visible("Enter a price from AED 1 to 10,000,000.")
    tab.type("Your price (AED)", "92000")
    tab.click("Send offer")
    expect tab.texts(css(".field-error"))
      == ["That's too late for the paperwork. The last safe day is Thu 25 Mar."]

    tab.type("Move the handover", "4")
    expect tab.value("Handover day") == "2027-03-05"
      and tab.is_visible("Rental for 23 days at AED 150")
    expect tab.texts(css(".breakdown dd")) == ["AED 92,000", "−AED 3,450", "AED 88,550"]
    tab.click("Send offer")
    tab.click("Open the negotiation")
    expect tab.is_visible("Waiting for ann to answer.")
    expect tab.texts(css(".conversation p")) == ["Offered AED 92,000 on Fri 5 Mar"]
    expect tab.name_of(css(".drive-bar")) == "Own car for 4 days, then a rental for 23 days"
    expect tab.attribute(css(".drive-bar .own"), "style") == "flex-grow: 4;"
    expect tab.attribute(css(".drive-bar .rented"), "style") == "flex-grow: 23;"
  })
}
