// Plays random invitations, acceptances and changes of role, and keeps every link that was ever
// mailed. A plain model says which of them may let someone in.
import random { Rng }
import server/scenarios { TestClient, anonymous, checkpoint, kill, start, wait }
import ./account { lead, mailed_code, signed_in }
import ./main { play }
import ./people { accepts, code_for, id_of }
import ./reset
import ./roles { Role }

const names: List<Text> = ["Ann", "Bo", "Cy", "Di"]

// `code` is in the one link of theirs that should work.
data Account { role: Role, has_joined: Bool = false, is_disabled: Bool = false, code: Text? }

type Team { accounts: Map<Text, Account> = Map(), mailed: List<Text> = [] }

test "a link only lets someone in if no lead has been removed since they were invited"
    with scenarios {
  set_time_limit(5m)
  seed = u32(each(0..40))
  play(() => {
    var rng = random.new(seed), team = Team {}
    for _ in 0..30 {
      wait(11m)  // so that another link can be asked for
      team.take_step(edit rng)
      team.compare_lists()
    }

    for code in copy team.mailed { team.try_link(code) }
  })
}

fn Team.compare_lists(self) {
  others = lead().send(Server.people.list()).filter(it => it.email != "lead@example.com")
  expect others.map(it => (it.name, it.role == :lead, it.is_invited, it.is_disabled)).sorted()
    == @accounts
      .map((name, it) => (name, it.role == :lead, not it.has_joined, it.is_disabled))
      .sorted()
}

fn Team.take_step(edit self, edit rng: Rng) {
  (name, role) = (names[rng.below(names.size)], Role.all[rng.below(2)])
  caller = @any_lead_but(name, edit rng)
  was = copy @accounts.get(name) else return @invite(caller, name, role)
  match rng.below(9) {
    0 => if not was.has_joined and not was.is_disabled { @invite(caller, name, role) }
    1 => if not was.has_joined { @ask_for_link(name) }
    2 => if was.code is some(code) { @try_link(code) }
    3 => @try_link(copy @mailed[rng.below(@mailed.size)])
    4 | 5 => @set_role(caller, name, role)
    6 | 7 => @set_disabled(caller, name, rng.below(2) == 0)
    else => {
      kill()
      start([])
    }
  }
}

fn Team.any_lead_but(self, name: Str, edit rng: Rng) -> TestClient {
  others = names.filter(other => {
    it = @accounts.get(other) else return false
    other != name and it.role == :lead and it.has_joined and not it.is_disabled
  })

  signed_in(others.get(rng.below(others.size + 1)) else "lead")
}

fn Team.account(self, name: Str) -> edit Account {
  @accounts.get(name) else panic("they've been invited")
}

fn Team.invite(edit self, caller: TestClient, name: Str, role: Role) {
  code = code_for(name, role, caller)
  @mailed.push(code)
  @accounts[name] = Account { role, code }
}

// Someone who has lost their invitation can ask for another link, as if for a forgotten password.
// Disabling them ends it, even if they're enabled again.
fn Team.ask_for_link(edit self, name: Str) {
  since = checkpoint()
  anonymous().send(Server.reset.send_link("{name.lower_ascii()}@example.com"))
  if @account(name).code is none {
    wait(1m)
    expect since.outgoing_calls("MAIL").is_empty()
    return
  }

  code = mailed_code(name, since)
  @mailed.push(code)
  @account(name).code = code
}

fn Team.try_link(edit self, code: Str) {
  invitee = names.first_where(name => @accounts.get(name)?.code == code)
  expect accepts(code) == (invitee is not none)
  if invitee is some(name) {
    @account(name).has_joined = true
    @account(name).code = none
  }
}

fn Team.set_role(edit self, caller: TestClient, name: Str, role: Role) {
  _ = caller.send(Server.people.set_role(id_of(caller, name), role))
  is_demoted = @account(name).role == :lead and role == :worker
  @account(name).role = role
  if is_demoted { @withdraw_all() }
}

fn Team.set_disabled(edit self, caller: TestClient, name: Str, is_disabled: Bool) {
  _ = caller.send(Server.people.set_disabled(id_of(caller, name), is_disabled))
  @account(name).is_disabled = is_disabled
  if is_disabled {
    @account(name).code = none
    if @account(name).role == :lead { @withdraw_all() }
  }
}

fn Team.withdraw_all(edit self) { @accounts.retain((_, it) => it.has_joined) }
