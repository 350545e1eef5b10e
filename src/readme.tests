// README.md's example, step by step. If a label changes here, change it there too.
import test_tabs { open_tab }
import server/scenarios { move_clock, wait }
import ./account { sign_in_by_form }
import ./house { read, shows }
import ./main { play }

test "an owner follows the README from an empty book to a guest who is won back"
    with scenarios, test_tabs {
  play(() => {
    tab = open_tab("/")
    sign_in_by_form(tab, "owner", "a-password")

    tab.click("Budget")
    tab.click("Set the budget")
    tab.type("Pesos a month", "100000")
    tab.click("Save")
    tab.click("Add a gesture")
    tab.type("Name", "Wine")
    tab.type("Cost to the house", "30000")
    tab.click("Add")

    tab.click("Front desk")
    tab.click("Record a bad evening")
    tab.type("Phone", "11 4321-5678")
    tab.type("Guest's name", "Marta Pérez")
    tab.click("Steak not as ordered")
    tab.type("What happened", "It was burnt.")
    tab.click("Put it in the book")

    for button in ["Take this call", "Wine", "Promise it", "Budget"] { tab.click(button) }
    expect read(tab, ".stats dd") == ["$ 100.000", "$ 30.000", "$ 70.000"]

    tab.click("Front desk")
    tab.type("Find a guest", "Marta")
    wait(1s)
    tab.click("Honor Marta Pérez's gesture")
    tab.click("Mark it honored")
    expect read(tab, ".shelf h2, .shelf h3")
      == ["Had their gesture, not back since 1", "Marta Pérez"]

    visiting = ["Record a full-price visit by Marta Pérez", "Record the visit"]
    for button in visiting { tab.click(button) }
    expect shows(tab, "A return visit has to be later")
    tab.click("Cancel")
    move_clock(24h)
    for button in visiting { tab.click(button) }
    expect read(tab, ".ticket .badge") == ["Won back"]
    tab.click("Results")
    expect read(tab, "#gestures tbody tr > *") == ["Wine", "1", "0", "1", "1", "100%", "$ 30.000"]
  })
}
