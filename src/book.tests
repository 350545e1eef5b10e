import test_tabs
import server/scenarios { wait }
import ../share/complaints { Problem }
import ../share/stages { Stage }
import ./house { date, open_house, read, shows }
import ./main { play }

test "the book lists every evening, and can be sorted, filtered and searched"
    with scenarios, test_tabs {
  play(() => {
    house = open_house()
    tab = house.hugo.open_tab("/book")
    expect shows(tab, "No bad evenings have been recorded.")
    house.promise(house.record("Beto", "4000-0002", day: date(2, 20), problem: :slow), "Wine")
    _ = house.record("Cora", "4000-0003")
    _ = house.record("Ángela", "4000-0001", day: date(2, 10), problem: :slow)
    wait(3s)
    expect read(tab, ".row-link") == ["Cora", "Beto", "Ángela"]
    expect read(tab, "tbody td, tbody th")[5..10]
      == ["Beto", "Feb 20, 2027", "Slow service", "Wine", "Promised"]

    tab.visit("/book?sort=guest")
    expect read(tab, ".row-link") == ["Ángela", "Beto", "Cora"]
    tab.visit("/book?sort=stage")
    expect read(tab, "tbody .badge") == ["To call", "To call", "Promised"]
    tab.visit("/book?sort=problem")
    expect read(tab, ".row-link") == ["Ángela", "Beto", "Cora"]
    tab.visit("/book?filter=stage:to_call")
    expect read(tab, ".row-link") == ["Cora", "Ángela"]
    tab.visit("/book?filter=stage:to_call,problem:slow")
    expect read(tab, ".row-link") == ["Ángela"]
    tab.visit("/book")
    tab.type("Search", "0002")
    wait(1s)
    expect read(tab, ".row-link") == ["Beto"]
  })
}

test "the second page starts where the first one ends" with scenarios, test_tabs {
  play(() => {
    house = open_house()
    for day in 1..=27 { _ = house.record(day: date(2, day)) }
    tab = house.hugo.open_tab("/book?page=2")
    expect read(tab, ".row-link").size == 2
      and shows(tab, "Feb 2, 2027")
      and shows(tab, "Feb 1, 2027")
  })
}

test "a filter with every box ticked isn't refused as too long" with scenarios {
  play(() => {
    house = open_house()
    _ = house.record()
    boxes = Stage.all.map(it => "stage:{it.name}") + Problem.all.map(it => "problem:{it.name}")
    query = Query { filter: boxes.join(","), sort: "-guest,-day,-problem,-stage" }
    expect house.hugo.send(Server.book.page(query)).total == 1
  })
}

test "a number that's searched for in the book stays out of the address" with scenarios, test_tabs {
  play(() => {
    house = open_house()
    _ = house.record(phone: "11 7654-5678")
    tab = house.mora.open_tab("/book")
    tab.type("Search", "11 7654-5678")
    wait(1s)
    expect read(tab, ".row-link") == ["Marta"] and not tab.address().contains("7654")
  })
}

test "going back to the book returns to the same search and page" with scenarios, test_tabs {
  play(() => {
    house = open_house()
    for day in 1..=26 { _ = house.record(day: date(2, day)) }
    _ = house.record("Beto", "4000-0002", day: date(1, 1))
    tab = house.hugo.open_tab("/book")
    tab.type("Search", "marta")
    wait(1s)
    tab.click("Next page")
    wait(1s)
    tab.click("Marta")
    tab.back()
    wait(1s)
    expect tab.value("Search") == "marta" and read(tab, ".row-link") == ["Marta"]
  })
}

test "the next person to sign in doesn't get the last one's search" with scenarios, test_tabs {
  play(() => {
    tab = open_house().mora.open_tab("/book")
    tab.type("Search", "11 7654-5678")
    wait(1s)
    tab.click("Sign out")
    tab.type("Email", "hugo@example.com")
    tab.type("Password", "a-password")
    tab.click("Sign in")
    tab.click("The book")
    expect tab.value("Search") == ""
  })
}
