// Changing one's own name.
import calls { Edit }
import test_tabs { BrowserTab, css }
import server/scenarios { anonymous, wait }
import ./account { joined, signed_in }
import ./classroom { cut, forester, opened, trainee }
import ./main { play }
import ./people
import ./plans
import ./results
import ./stages

with scenarios, test_tabs

fn rename(tab: BrowserTab, name: Str) {
  tab.type("Name", name)
  tab.click("Change name")
}

test "a forester's new name shows in a closed exercise, whose plans and results stay as they were" {
  play(() => {
    admin = signed_in("admin")
    id = opened(admin)
    ann = trainee("ann", admin, id)
    cut(admin, id, [2, 3])
    cut(ann, id, [1])
    admin.send(Server.stages.close(id))
    before = (ann.send(Server.plans.mine(id)), ann.send(Server.results.of_class(id)))
    tab = ann.open_tab("/exercises/{id}/plan")
    tab.click("Forester's plan")
    expect tab.is_visible("Admin's plan")

    office = admin.open_tab("/account")
    expect office.value("Name") == "Admin"
    rename(office, "Fran Ash")
    expect office.is_visible("Your name has been changed.")
    expect office.has_text("Account menu", "Fran Ash")

    wait(2s)
    expect tab.has_text(css("hgroup"), "led by Fran Ash") and tab.is_visible("Fran Ash's plan")
    expect tab.texts(css(".tile.cut .tag")) == ["2", "3"]
    expect (ann.send(Server.plans.mine(id)), ann.send(Server.results.of_class(id))) == before
  })
}

test "a name isn't blank, and has up to 100 characters" {
  play(() => {
    ann = joined("ann")
    tab = ann.open_tab("/account")
    for name in ["", "  ", "é".repeat(101)] {
      rename(tab, name)
      expect not tab.is_visible("Your name has been changed.")
      body: Text = `{"change":{"was":"ann","now":"` + name + `"}}`
      expect ann.post("/_calls/account/set_name", body).contains("Enter a name of up to 100")
      expect ann.send(Server.account.my_name()) == "ann"
    }

    expect tab.is_visible("Enter a name of up to 100 characters.")
    rename(tab, "é".repeat(100))
    expect ann.send(Server.account.my_name()) == "é".repeat(100)
  })
}

test "a trainee changes his own name, and nobody else's" {
  play(() => {
    fran = forester()
    id = opened(fran)
    (_, bo) = (trainee("ann", fran, id), trainee("bo", fran, id))
    class = fran.open_tab("/exercises/{id}/class")
    rename(bo.open_tab("/account"), "Bob")
    expect bo.send(Server.account.set_name(Edit.of("ann", "Mal"))) fails e and e.kind is :invalid
    expect anonymous().send(Server.account.set_name(Edit.of("ann", "Mal"))) fails e
      and e.kind is :signed_out

    wait(2s)
    expect class.texts(css("tbody a")) == ["ann", "Bob"]
    expect fran.send(Server.people.list()).map(it => it.name).sorted()
      == ["Admin", "Bob", "ann", "fran"]
  })
}

test "inviting someone who has an account doesn't rename them" {
  play(() => {
    (fran, ann) = (forester(), joined("ann"))
    expect fran.send(Server.people.invite("Mal", "ann@example.com", :trainee)) fails _
    expect ann.send(Server.account.my_name()) == "ann"
  })
}
