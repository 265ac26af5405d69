// Steps that several tests take on the page, and what they read back from it.
import test_tabs { BrowserTab, css }
import server/scenarios { checkpoint }
import ./users { mailed_code }

pub fn join_by_form(tab: BrowserTab, name: Str) {
  tab.click("Create an account")
  tab.type("Email", "{name}@example.com")
  tab.type("Name", name)
  tab.type("Password", "a-password")
  since = checkpoint()
  tab.click("Join")
  tab.type("Code", mailed_code(name, since))
  tab.click("Join")
}

pub fn sign_in_by_form(tab: BrowserTab, name: Str, password: Str) {
  tab.type("Email", "{name}@example.com")
  tab.type("Password", password)
  tab.click("Sign in")
}

// ## The Payments screen

pub fn pay(tab: BrowserTab, name: Str, amount: Str) {
  tab.click("Pay {name}")
  tab.type("Amount", amount)
  tab.click("Record the payment")
}

pub fn repay(tab: BrowserTab, name: Str, amount: Str) {
  tab.click("Repayment from {name}")
  tab.type("Amount", amount)
  tab.click("Record the repayment")
}

// `entry` is as in "Anna Hale's payment of $5.00".
pub fn void_entry(tab: BrowserTab, entry: Str) {
  tab.click("Void {entry}")
  tab.click("Void it")
}

pub fn preview(tab: BrowserTab, percent: Int) {
  tab.type("Percentage of their Due", "{percent}")
  tab.click("Preview the round")
}

// Returns each name and amount in a preview.
pub fn payouts(tab: BrowserTab) -> List<Text> { tab.texts(css(".payouts b, .payouts .number")) }

// Returns Due, Paid, Owed and Overpaid.
pub fn figures(tab: BrowserTab, row: Int) -> List<Text> {
  tab.texts(css(".account tbody tr:nth-child({row}) td"))[1..5]
}

pub fn search_for(tab: BrowserTab, text: Str) {
  tab.type(css("[type=search]"), text)
  tab.click("Search")
}

pub fn search_summary(tab: BrowserTab) -> Text { tab.texts(css(".found p")).join(" ") }
