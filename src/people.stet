// What admins do to other people's accounts. They can demote or disable each other, but nobody can
// do that to their own account, so an admin is always left.
//
// Nothing here sets a password or an address, since whoever can do that can sign in as anyone, and
// read what's private to them. People choose their own passwords, by a link that's mailed to them.
import calls
import email { Email }
import fields
import server/backend { After, Staff, Tx }
import server/http
import server/members
import server/password_reset
import ./account_mail
import ./admin_log
import ./company { Office }
import ./disablings { Disabling }
import ./roles { Role }
import ./state { database, State }

// If the role went to whoever joined first, a stranger could take over a new server. If no admin
// can sign in, a new ADMIN_EMAIL adds another, who can then disable the old ones.
pub fn add_first_admin() {
  members.add_admin_from_env("ADMIN_EMAIL", "ADMIN_PASSWORD", database, Role.admin.rank)
}

pub table Status | label: Str | tone: Literal {
  active         | "Active"   | "success"
  invited        | "Invited"  | "warning"
  disabled       | "Disabled" | "danger"
  closed         | "Closed"   | ""
}

// A closed account is disabled too.
fn status_of(member: members.Member, is_closed: Bool) -> Status {
  if is_closed { return :closed }
  if member.disabled { :disabled } else if member.invited { :invited } else { :active }
}

pub data Person {
  key id: Text,
  email: Text,
  role: Role,
  office: Text?,
  status: Status,
  is_me: Bool,
}

pub Person is fields.Fields

export query list(admin: Staff, request: http.Request) -> List<Person> {
  (offices, closed) =
    database.read(request, db => (db.company.offices.all().to_map(), db.closed.all().to_map()))
  database.members().list().items.map(member => Person {
    id: member.id,
    email: member.name,
    role: roles.with_rank(member.role),
    office: offices.get(member.id),
    status: status_of(member, closed.has(member.id)),
    is_me: member.id == admin.id,
  })
}

const max_invitations = 200

// Adds a member for each address that has no account, mails them a link, and returns how many that
// was. Until they've used it, inviting them again sends a new one. Checking the mail settings needs
// a port, which a transaction can't use. So this returns `After`, whose `save` is the transaction.
export mutation invite(_: Staff, emails: Text) -> After<Invitations, Int> {
  account_mail.check_can_send()
  After(Invitations { addresses: read_addresses(emails) })
}

fn read_addresses(pasted: Str) -> Set<Text> {
  var addresses = Set<Text>()
  spaced = pasted.replace(",", " ").replace(";", " ").lower_ascii()
  for word in spaced.words() {
    if Email.read(word) is none {
      fail calls.invalid("“{word}” isn't an email address.", field: "emails")
    }

    addresses.add(word)
  }

  if not (1 <= addresses.size <= max_invitations) {
    fail calls.invalid("Enter from 1 to {max_invitations} addresses.", field: "emails")
  }

  addresses
}

data Invitations { addresses: Set<Text> }

Invitations is backend.Change {
  fn save(self, admin: Staff, edit _db: State, edit tx: Tx) -> Int {
    var count = 0
    for address in @addresses {
      if tx.members.by_name(address) is some(member) and (member.disabled or not member.invited) {
        admin_log.record(edit tx, "couldn't invite the existing account", member.id)
        continue
      }

      invitee = password_reset.invite(edit tx, address, members.as_staff(admin), database)
      admin_log.record(edit tx, "invited", invitee.id)
      count += 1
    }

    count
  }
}

// Removes someone who hasn't accepted, which ends their link and frees their address.
export mutation withdraw(admin: Staff, edit db: State, edit tx: Tx, id: Text) {
  members.withdraw_invitation(edit tx, id, members.as_staff(admin), database)
  db.company.offices.remove(id)
  admin_log.record(edit tx, "withdrew the invitation of", id)
}

export mutation set_role(admin: Staff, edit _db: State, edit tx: Tx, id: Text, role: Role) {
  members.set_role(edit tx, id, role.rank, members.as_staff(admin), database)
  admin_log.record(edit tx, "gave the role {role.name} to", id)
}

// None removes it. Unlike a role, an admin may change their own.
export mutation set_office(_: Staff, edit db: State, edit tx: Tx, id: Text, office: Office?) {
  if tx.members.get(id) is none { fail calls.not_found("There's no such account.") }
  if office is some(name) {
    db.company.offices.put(id, name)
    admin_log.record(edit tx, "gave an office to", id)
  } else {
    db.company.offices.remove(id)
    admin_log.record(edit tx, "removed the office of", id)
  }
}

// For someone who has left. They're signed out and can't sign in, and their rows stay. An admin
// could also use this to see which aliases go quiet, so its target is told if they come back.
export mutation set_disabled(
  admin: Staff,
  edit db: State,
  edit tx: Tx,
  id: Text,
  is_disabled: Bool,
) {
  claim if (old db).closed.row(id) is not none { fails }

  if db.closed.has(id) {
    fail calls.forbidden("Its owner has closed this account for good.")
  }

  if is_disabled {
    was_enabled = tx.members.get(id)?.disabled == false
    members.disable(edit tx, id, members.as_staff(admin), database)
    admin_log.record(edit tx, "disabled", id)
    if was_enabled {
      admin_email = tx.members.get(admin.id)?.name else panic("an admin has an account")
      db.disablings.add(id, Disabling { at: tx.now, admin_email })
    }
  } else {
    members.enable(edit tx, id, members.as_staff(admin), database)
    admin_log.record(edit tx, "enabled", id)
  }
}
