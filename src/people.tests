import calls { Edit }
import test_tabs { css, open_tab }
import server/scenarios { TestClient, anonymous, checkpoint }
import ./account { mailed_code, signed_in }
import ./main { play }
import ./people
import ./posts
import ./reset
import ./roles { Role }
import ./scene { Forum, Lateness, race }
import ./cases

// Returns someone whom the admin has invited, and their account's id.
pub fn invited(name: Str, role: Role = :member) -> (TestClient, Text) {
  (admin, since) = (signed_in("admin"), checkpoint())
  admin.send(Server.people.invite(name, "{name}@example.com", role))
  anonymous().send(Server.reset.set_password(mailed_code(name, since), "a-password"))
  (signed_in(name), id_of(admin, name))
}

pub fn id_of(staff: TestClient, name: Str) -> Text {
  everyone = staff.send(Server.people.list())
  copy (everyone.first_where(it => it.email == "{name}@example.com") else panic("not listed")).id
}

test "an admin invites a moderator, demotes them, and disables them" with scenarios, test_tabs {
  play(() => {
    (office, since) = (signed_in("admin").open_tab("/account"), checkpoint())
    office.click("People")
    office.type("Their name", "ann")
    office.type("Their email", "ann@example.com")
    office.type("Their role", "moderator")
    office.click("Invite")
    anonymous().send(Server.reset.set_password(mailed_code("ann", since), "a-password"))

    ann = signed_in("ann")
    expect ann.send(Server.people.list()).size == 2
    office.click("Make ann@example.com member")
    expect ann.send(Server.people.list()) fails e and e.kind is :forbidden
    office.click("Disable ann@example.com")
    expect ann.send(Server.people.list()) fails e and e.kind is :signed_out
  })
}

test "a moderator invites a member, and disables them" with scenarios {
  play(() => {
    ((mo, _), since) = (invited("mo", :moderator), checkpoint())
    mo.send(Server.people.invite("cy", "cy@example.com", :member))
    anonymous().send(Server.reset.set_password(mailed_code("cy", since), "a-password"))
    cy = signed_in("cy")
    mo.send(Server.people.set_disabled(id_of(mo, "cy"), true))
    expect cy.send(Server.account.my_name()) fails e and e.kind is :signed_out
  })
}

test "staff can't give a role, or change their equals or an admin" with scenarios {
  play(() => {
    ((ann, _), _) = (invited("ann", :moderator), invited("bo", :moderator))
    inviting = Server.people.invite("cy", "cy@example.com", :moderator)
    expect ann.send(inviting) fails e and e.kind is :forbidden
    for person in ann.send(Server.people.list()) {
      expect ann.send(Server.people.set_disabled(person.id, true)) fails e and e.kind is :forbidden
    }
  })
}

test "an admin can disable another, even the first, but not themselves" with scenarios {
  play(() => {
    ((ann, ann_id), first) = (invited("ann", :admin), signed_in("admin"))
    ann.send(Server.people.set_disabled(id_of(ann, "admin"), true))
    expect first.send(Server.people.list()) fails e and e.kind is :signed_out
    expect ann.send(Server.people.set_disabled(ann_id, true)) fails e and e.kind is :forbidden
  })
}

// ## Resetting a name

const slur = "John Smith is a thief"

fn rename(person: TestClient, name: UserName) {
  _ = person.send(Server.account.rename(Edit.of(person.send(Server.account.my_name()), name)))
}

fn seen_name(id: Str, name: Str) -> Seen<ShownName> { Seen.of(ShownName { id, name }) }

test "a moderator resets a disabled member's name, which then shows nowhere"
    with scenarios, test_tabs {
  play(() => {
    forum = Forum()
    _ = forum.ann.send(Server.posts.start_topic("Lost cat", "She's gray."))
    _ = forum.ann.send(Server.posts.reply(forum.topic_id, "Anyone?"))
    case_id = forum.hide_reply()
    rename(forum.ann, slur)
    office = forum.mo.open_tab("/people")
    expect office.texts(css("li button")) == ["Reset name", "Disable", "Reset name", "Disable"]
    office.click("Disable ann@example.com")
    office.click("Reset name of ann@example.com")
    office.click("Cancel")
    expect forum.post(2).author == slur
    office.click("Reset name of ann@example.com")
    expect office.is_visible("Reset the name “{slur}”?")
    office.click(css("dialog button", text: "Reset name"))
    expect office.has_text(css("main"), "Member (ann@example.com)")
    expect office.is_visible("Enable ann@example.com")

    tab = forum.bo.open_tab(forum.address())
    expect tab.texts(css(".author")) == ["bo", "Member", "bo", "Member"]
    tab.visit("/")
    expect tab.has_text(css("main"), "Started by Member")
    tab.visit("/search?words=gray")
    expect tab.is_visible("Post #1 by Member") and not tab.received_text().contains("thief")
    expect forum.mo.send(Server.cases.file(case_id)).author == "Member"

    office.click("Enable ann@example.com")
    rename(signed_in("ann"), "Ann")
    expect forum.post(2).author == "Ann"
  })
}

test "a name can be reset by just those who can disable its owner" with scenarios {
  set_time_limit(2m)
  play(() => {
    role = each(Role.member, Role.moderator, Role.admin)
    ((actor, own_id), admin) = (invited("actor", role), signed_in("admin"))
    var ids: List<Text> = [own_id, "nobody"]
    for other in Role.all {
      ids.push(invited("a-{other.name}", other).1)
      admin.send(Server.people.invite("Guest", "new-{other.name}@example.com", other))
      ids.push(id_of(admin, "new-{other.name}"))
    }

    for id in ids {
      name = admin.send(Server.people.list()).first_where(it => it.id == id)?.name else ""
      resetting = actor.post_call(Server.people.reset_name(seen_name(id, name)))
      disabling = actor.post_call(Server.people.set_disabled(id, true))
      expect resetting.status() == disabling.status()
    }

    expect admin.send(Server.people.list()).filter(it => it.name == "Member").map(it => it.role)
      == match role {
        :member => List<Role>()
        :moderator => [:member, :member]
        :admin => [:member, :member, :moderator, :moderator, :admin, :admin]
      }
  })
}

test "a moderator can't type someone's name by inviting them again" with scenarios {
  play(() => {
    forum = Forum()
    forum.mo.send(Server.people.set_disabled(id_of(forum.mo, "ann"), each(true, false)))
    expect forum.mo.post_call(Server.people.invite("Thief", "ann@example.com", :member)).status()
      == 409
    expect forum.post(2).author == "ann"
  })
}

test "a withdrawn invitation leaves no name to reset" with scenarios {
  play(() => {
    (mo, _) = invited("mo", :moderator)
    mo.send(Server.people.invite("Cy", "cy@example.com", :member))
    id = id_of(mo, "cy")
    mo.send(Server.people.withdraw(id))
    expect mo.send(Server.people.reset_name(seen_name(id, "Cy"))) fails e and e.kind is :not_found
  })
}

test "if a reset races with a new name, the one that comes second is refused" (
  lateness: [Lateness; 2],
) with scenarios {
  set_time_limit(2m)
  play(() => {
    forum = Forum()
    rename(forum.ann, slur)
    resetting = Server.people.reset_name(seen_name(id_of(forum.mo, "ann"), slur))
    renaming = Server.account.rename(Edit.of(slur, "Ann"))
    replies = race(lateness, i => if i == 0 {
      forum.mo.post_call(resetting)
    } else {
      forum.ann.post_call(renaming)
    })

    is_reset = replies[0].status() == 200
    expect is_reset != (replies[1].status() == 200)
    expect forum.post(2).author == if is_reset { "Member" } else { "Ann" }
  })
}
