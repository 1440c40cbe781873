import test_tabs { css, open_tab }
import server/scenarios { anonymous }
import ./helpers/accounts { joined, signed_in }
import ./helpers/tabs { sign_in_by_form }
import ./main { play }
import ./people

test "signing in takes the right password, which its owner can change" with scenarios, test_tabs {
  play(() => {
    (_, tab) = (joined("ann"), open_tab("/"))
    sign_in_by_form(tab, "ann", "a-wrong-one")
    expect tab.is_visible("Those details don't match an account.")
    sign_in_by_form(tab, "ann", "a-password")
    tab.visit("/account")
    tab.type("Current password", "a-password")
    tab.type("New password", "another-password")
    tab.click("Change password")
    expect tab.is_visible("Your password has been changed.")
  })
}

test "nobody joins without an invitation" with scenarios {
  play(() => {
    details = `"name":"ann","email":"ann@example.com","password":"a-password"`
    code = each("", `,"code":""`, `,"code":"123456"`)
    reply = anonymous().post("/_calls/account/join", "\{{details}{code}}")
    expect reply.status() == 403 and reply.contains("You need an invitation to join.")
    expect anonymous().send(Server.account.sign_in("ann@example.com", "a-password")) fails _
    expect signed_in("admin").send(Server.people.list()).size == 1
  })
}

test "a visitor is told to ask for an invitation, and has no way to create an account"
    with scenarios, test_tabs {
  play(() => {
    tab = open_tab("/")
    expect tab.is_visible("New here? Ask your dispatcher for an invitation.")
    expect tab.texts(css("a, button")) == ["Sign in", "Forgot your password?"]
  })
}
