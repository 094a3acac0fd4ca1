// Staff send a few writes under a few keys, in any order, and a model says what each should do.
import server/scenarios { Reply, TestClient, anonymous, as_user, kill, start }
import ./scenes {
  Person, add_book, admin, log_in, outcome, post_password, put_author, put_fee, put_password,
  put_role, sign_up, sign_up_as_finance, with_key, with_server,
}

type Key = k | j
type Member = ann | bo
type Digit = Int where 1 <= it <= 2

// These are finance's writes that replace a value. The others can't undo anything.
data SmallFee { reader: Member, month: Digit, kobo: Digit }
data Correction { book: Digit, author: Member }
type Write = fee(SmallFee) | author(Correction)

// `again` is an earlier step's key and write, since random steps would seldom repeat one.
type Step = send(by_fin: Bool, Key?, Write) | again(by_fin: Bool, u8) | restart

fn under(client: TestClient, key: Key?) -> TestClient {
  if key is some(sent) { with_key(client, sent.name) } else { copy client }
}

fn send(staff: TestClient, write: Write, people: [Person]) -> Reply {
  match write {
    :fee(fee) => put_fee(staff, people[Int(fee.reader)].id, "2027-0{fee.month}", fee.kobo)
    :author(it) => put_author(staff, it.book, people[Int(it.author)].id)
  }
}

data Model {
  fees: Map<(Member, Digit), Int> = Map(),
  authors: Map<Digit, Member> = Map(),
  done: List<(Key, Write)> = [],
  used: Map<(Bool, Key), Write> = Map(),  // what each member of staff first sent under each key
}

fn Model.apply(edit self, by_fin: Bool, key: Key?, write: Write) -> Text {
  if key is some(sent) {
    is_repeat = @done.has((sent, write))
    is_reused = @used.get_or_insert((by_fin, sent), write) != write
    if is_reused and not (is_repeat and write is :fee(_)) { return "409 key_reused" }
    if is_repeat { return "204" }
    @done.push((sent, write))
  }

  match write {
    :fee(fee) => @fees[(fee.reader, fee.month)] = fee.kobo
    :author(it) => @authors[it.book] = it.author
  }

  "204"
}

test "no repeat undoes a later write, whoever sends it, and no other write is lost" (
  steps: List<Step>,
) with scenarios {
  set_time_limit(120s)
  (first, correction) = each(
    (
      Write.fee(SmallFee { reader: :ann, month: 1, kobo: 2 }),
      Write.fee(SmallFee { reader: :ann, month: 1, kobo: 1 }),
    ),
    (
      Write.author(Correction { book: 1, author: :bo }),
      Write.author(Correction { book: 1, author: :ann }),
    ),
  )

  opening = [Step.send(false, :k, first), Step.send(false, none, correction), Step.again(true, 0)]
  with_server(() => {
    (boss, fin) = (admin(), sign_up_as_finance("fin").client)
    people = Member.all.map(who => sign_up(who.name))
    for book in 1..=2 { _ = add_book(boss, book, people[0], [10]) }

    var model = Model {}
    for step in opening + steps.first_items(30) {
      (by_fin, key, write) = match step {
        :send(by_fin, key, write) => (by_fin, key, write)
        :again(by_fin, at) => {
          (key, write) = model.done[Int(at) % model.done.size]
          (by_fin, some(key), write)
        }
        :restart => {
          kill()
          start([])
          continue
        }
      }

      reply = send(under(if by_fin { fin } else { boss }, key), write, people)
      expect outcome(reply) == model.apply(by_fin, key, write)
      for (reader, month), kobo in model.fees {
        saved = boss.get("/readers/{people[Int(reader)].id}/fees/2027-0{month}")
        expect saved.int_at("distributable_kobo") == kobo
      }

      for book, author in model.authors {
        expect people[Int(author)].client.get("/author/books/{book}/reach").status() == 200
      }
    }
  })
}

// `is_valid` says whether joining would accept the password.
type AdminStep =
  | reset(by_chief: Bool, Key, Member, is_valid: Bool)
  | set_role(by_chief: Bool, Key, Member)
  | change_own_password(Key)
  | restart

test "a reset is called done just if that admin reset that member under that key" (
  steps: List<AdminStep>,
) with scenarios {
  set_time_limit(120s)
  opening = [
    AdminStep.reset(false, :k, :ann, true),
    each(
      AdminStep.reset(false, :k, :bo, true),
      AdminStep.reset(true, :k, :ann, true),
      AdminStep.reset(false, :k, :ann, false),
      AdminStep.set_role(false, :j, :bo),
      AdminStep.change_own_password(:j),
    ),
    AdminStep.reset(false, :j, :bo, true),
  ]

  with_server(() => {
    start(["ADMIN_NAME=chief", "ADMIN_PASSWORD=chief password"])
    var boss = admin(), people = Member.all.map(who => sign_up(who.name))
    chief = log_in("chief").client

    // For each admin and key, whether it was first used for a reset, and on whom.
    var used = Map<(Bool, Key), (Bool, Member)>()
    for at, step in opening + steps.first_items(8) {
      match step {
        :reset(by_chief, key, who, is_valid) => {
          expected = match used.get((by_chief, key)) {
            some((true, earlier)) => if earlier == who {
              "409 already_done"
            } else {
              "409 key_reused"
            }
            _ if not is_valid => "400 bad_password"
            some(_) => "409 key_reused"
            none => "204"
          }

          (person, password) = (people[Int(who)], if is_valid { "new password {at}" } else { "x" })
          reply = put_password(under(if by_chief { chief } else { boss }, key), person.id, password)
          expect outcome(reply) == expected
          expect person.client.get("/author/books").status()
            == if expected == "204" { 401 } else { 200 }
          if expected == "204" {
            used[(by_chief, key)] = (true, who)
            login = anonymous().post("/login", "name={who.name}&password=new+password+{at}", :form)
            people[Int(who)].client = as_user(who.name).with_login(login)
          }
        }
        :set_role(by_chief, key, who) => {
          staff = under(if by_chief { chief } else { boss }, key)
          reply = put_role(staff, people[Int(who)].id, "member")
          is_first_use = used.get_or_insert((by_chief, key), (false, who)) == (false, who)
          expect outcome(reply) == if is_first_use { "204" } else { "409 key_reused" }
        }
        :change_own_password(key) => {
          changed = post_password(under(boss, key), "boss password", "boss password")
          boss = as_user("boss").with_login(changed)
        }
        :restart => {
          kill()
          start([])
        }
      }
    }
  })
}
