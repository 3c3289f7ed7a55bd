// Follows the example in README.md, and tries its table of missed phrases. Change them together.
import test_tabs { BrowserTab, css, open_tab }
import server/scenarios
import ../share/marks { first_missing, marks_of }
import ./account { join_by_form, sign_in_by_form }
import ./inbox { Inbox }
import ./main { play }

with scenarios, test_tabs

data Tabs { ann: BrowserTab, bo: BrowserTab, admin: BrowserTab }

// Steps 1 to 4.
fn hide_anns_post() -> Tabs {
  ann = open_tab("/", browser: "ann")
  join_by_form(ann, "ann")
  bo = open_tab("/", browser: "bo")
  join_by_form(bo, "bo")

  ann.click("New topic")
  ann.type("Title", "Bike lanes")
  ann.type("Your post", "You utter fool, the lanes are empty all winter.")
  ann.click("Post topic")

  var inbox = Inbox()
  admin = open_tab("/", browser: "admin")
  sign_in_by_form(admin, "admin", "a-password")
  admin.click("Bike lanes")
  admin.click("Actions for post 1")
  admin.click("Mark and hide")
  admin.type("Phrase", "You utter fool")
  admin.click("Name-calling")
  admin.click("Hide post")

  expect inbox.subjects() == ["ann: Your post has been hidden"]
  bo.click("Hidden for repair")
  expect bo.texts(css(".post p")) == ["This post is hidden while its author repairs it."]
  expect admin.texts(css("mark")) == ["You utter fool"]
  expect ann.texts(css("mark")) == ["You utter fool"]
  Tabs { ann, bo, admin }
}

// Step 6.
fn expect_repaired(tabs: Tabs, repair: Str) {
  for tab in [tabs.ann, tabs.bo, tabs.admin] {
    tab.visit("/")
    tab.click("Bike lanes")
    expect tab.texts(css(".post .prose")) == [repair]
    expect tab.texts(css(".post .badge")) == ["Repaired"]
  }
}

test "the README's post returns at once" {
  set_time_limit(2m)
  play(() => {
    tabs = hide_anns_post()
    tabs.ann.click("Fix it and repost")
    expect tabs.ann.is_visible("Name-calling. Argue with the idea, not the person.")
    tabs.ann.click("Delete them for me")
    expect tabs.ann.is_visible("You've only deleted words, so your post will be back at once.")
    tabs.ann.click("Repost now")
    expect_repaired(tabs, "The lanes are empty all winter.")
  })
}

test "the README's other repair waits for the admin" {
  set_time_limit(2m)
  play(() => {
    (tabs, repair) = (hide_anns_post(), "I think the lanes are empty all winter.")
    tabs.ann.click("Fix it and repost")
    tabs.ann.type("Your repair", repair)
    tabs.ann.click("Send for review")
    tabs.bo.reload()
    expect tabs.bo.is_visible("This post is hidden while its author repairs it.")
    tabs.admin.reload()
    tabs.admin.click("Review the repair")
    expect tabs.admin.texts(css(".changes ins")) == ["I think"] and tabs.admin.is_visible("Decline")
    tabs.admin.click("Approve")
    expect_repaired(tabs, repair)
  })
}

test "a mark misses the forms that the README warns of" {
  (phrase, form) = each(
    ("idiot", "idiots"),
    ("idiot", "l'idiot"),
    ("idiot", "id iot"),
    ("idiot", "1diot"),
    ("John Smith", "John Smith'll"),
    ("Acme Pills", "Acme® Pills"),
    ("555-0134", "555-0134,555-0135"),
    ("김철수", "김철수는"),
    ("χαζός", "ΧΑΖΟΣ"),
  )
  expect first_missing(marks_of([phrase]), form) is not none
}
