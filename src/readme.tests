// Follows the example in README.md, so change the two together.
import test_tabs { BrowserTab, css, open_tab }
import server/scenarios
import ./main { play }
import ./testing/users { join_by_form, sign_in_by_form }

with scenarios, test_tabs

test "the README's example gives the amounts that it says" {
  play(() => {
    tab = open_tab("/")
    join_by_form(tab, "ada")
    fill_in_profile(tab, "I'm an author", "Name on your books", "Ada Quill")
    tab.click("Post a tour")
    tab.type("Title", "Moon Soup")
    tab.type("Area", "Hudson Valley")
    for day in ["Mon, Mar 8", "Tue, Mar 9"] { tab.click(day) }
    tab.type("Fee per half-day", "400")
    tab.type("Travel, round trip", "600")
    tab.type("Lodging per night", "150")
    tab.click("Post tour")
    expect tab.texts(css(".figure")) == ["$900"]

    commit_new_school(tab, "oak", "Oak School", "Morning", "$1,150")
    commit_new_school(tab, "elm", "Elm School", "Afternoon", "$775")

    open_tour_as(tab, "oak")
    expect tab.texts(css(".figure")) == ["$775"]
    expect tab.is_visible("Elm School joined, so your price fell by $375.")

    open_tour_as(tab, "ada")
    expect tab.texts(css(".figure")) == ["$150"]
    expect tab.texts(css(".totals div")).has("Schools owe you $1,550")
  })
}

fn fill_in_profile(tab: BrowserTab, kind: Str, name_field: Str, name: Str) {
  tab.click("Tell us who you are")
  tab.click(kind)
  tab.type(name_field, name)
  tab.type("Town", "Hudson, NY")
  tab.click("Save profile")
}

fn commit_new_school(tab: BrowserTab, user: Str, school: Str, session: Str, price: Str) {
  tab.click("Sign out")
  join_by_form(tab, user)
  fill_in_profile(tab, "I'm a school librarian", "School name", school)
  tab.click("Moon Soup")
  tab.click("{session} on Mon, Mar 8, {price}")
  tab.click("Commit at {price}")
}

fn open_tour_as(tab: BrowserTab, user: Str) {
  tab.click("Sign out")
  sign_in_by_form(tab, user, "a-password")
  tab.click("Moon Soup")
}
