// The waiting lists against a plain model, and against calls that overlap and crashes.
import calls { Edit, Seen }
import server/scenarios { TestClient, checkpoint, kill, set_peer, start, wait }
import ../share/geometry { Rect }
import ../share/labels { Label }
import ../share/measures { Fee, Money, Price }
import ../share/placing { Wanted, blanks, find_places }
import ../share/stages { Stage }
import ../share/terms { Metal, Terms }
import ./account { signed_in }
import ./fixtures {
  first_waiting, mail_count, move, newest_order, order, orders_on, plain_steel, race,
  sam_and_full_sheet, still_waiting, wait_for, withdraw,
}
import ./main { play }
import ./my_pieces
import ./orders
import ./people { invited }
import ./sheets
import ./steward
import ./waiting

with scenarios

// ## A model, from the owner's words

// An order is known by its label, and `limit` is in cents.
data Job { label: Text, owner: Int, wanted: Wanted, is_tin: Bool, limit: Int = 0 }
data Board { terms: Terms, stage: Stage = :open, jobs: List<(Job, List<Rect>)> = [] }

data Model {
  boards: List<Board> = [],
  waiting: List<Job> = [],
  is_disabled: [Bool; 3] = [false; 3],
  mails: [Int; 3] = [0; 3],
}

fn Board.is_tin(self) -> Bool { @terms.metal.trim().lower_ascii() == "tin" }

// Every sheet here is 1000 × 500.
fn Board.cost(self, wanted: Wanted) -> Int {
  @terms.price.units * wanted.blank.area() * wanted.quantity / 50_000_000
    + @terms.fee.units * wanted.quantity
}

fn Board.add(edit self, job: Job) -> Bool {
  places = find_places(@terms.plate, @jobs.flat_map(it => it.1), job.wanted)
  if @stage is not :open or places.size < job.wanted.quantity { return false }
  @jobs.push((job, places))
  true
}

fn Board.add_waiting(edit self, job: Job) -> Bool {
  job.is_tin == @is_tin() and @cost(job.wanted) <= job.limit and @add(job)
}

fn Model.go_through(edit self, at: Int) {
  for job in replace(edit @waiting, []) {
    if not @is_disabled[job.owner] and @boards[at].add_waiting(job) {
      @mails[job.owner] += 1
    } else {
      @waiting.push(job)
    }
  }
}

// The model and the server, which each step takes forward together.
data Shop { model: Model, sam: TestClient, members: List<(TestClient, Text)>, ids: List<Text> }

const names = ["ann", "bo", "cy"]
const metals: [Metal; 4] = ["Steel", " STEEL ", "steel", "Tin"]
const prices: [Price; 3] = [200, 250, 150]
const fees: [Fee; 5] = [0, 0.01, 0, 2.5, 20]

fn Shop.open(edit self, pick: Int) {
  terms = Terms {
    ..plain_steel(),
    metal: metals[pick % 4],
    price: prices[pick % 3],
    fee: fees[pick % 5],
    target: 1,
  }

  @ids.push(@sam.send(Server.steward.open_sheet(terms)))
  @model.boards.push(Board { terms })
  @model.go_through(@ids.size - 1)
}

// They join the list if their order is refused, as the page would offer.
fn Shop.ask(edit self, at: Int, owner: Int, pick: Int, label: Label) {
  if @model.is_disabled[owner] { return }
  sizes = [
    blanks(1, 1000, 300),
    blanks(1, 600, 400),
    blanks(2, 300, 450, may_turn: true),
    blanks(3, 300, 200),
    blanks(1, 390, 190),
  ]
  (wanted, member) = (sizes[pick % 5], copy @members[owner].0)
  limit = @model.boards[at].cost(wanted) + [0, 0, -1, 5000][pick % 4]
  job = Job { label, owner, wanted, is_tin: @model.boards[at].is_tin(), limit }
  if @model.boards[at].add(job) { return order(member, @ids[at], wanted, label) }
  expect order(member, @ids[at], wanted, label) fails _
  if @model.waiting.count(it => it.owner == owner) == 10 { return }

  placed = wait_for(member, @ids[at], wanted, label, limit: Price.of(Money.units(limit)))
  for i, id in @ids {
    if not @model.boards[i].add_waiting(job) { continue }
    expect placed?.sheet_id == id
    return
  }

  expect placed is none
  @model.waiting.push(job)
}

type Remover = its_owner | steward | steward_with_the_rest

fn Shop.take_off(edit self, at: Int, pick: Int, by: Remover) {
  shown = @sam.send(Server.sheets.one(@ids[at]))
  if shown.stage is not :open or shown.orders.is_empty() { return }
  gone = shown.orders[pick % shown.orders.size]
  owner = names.find(gone.owner) else panic("only they order")
  match by {
    :its_owner if @model.is_disabled[owner] => return
    :its_owner => @members[owner].0.send(Server.orders.withdraw(gone.id))
    :steward => @sam.send(Server.steward.remove_order(shown.id, gone.id, "No"))
    else => @sam.send(Server.steward.remove_all_orders(shown.id, gone.owner_id, "No"))
  }

  if by is not :its_owner { @model.mails[owner] += 1 }
  @model.boards[at].jobs.retain(((job, _)) => {
    if by is :steward_with_the_rest { job.owner != owner } else { job.label != gone.label }
  })

  @model.go_through(at)
}

fn Shop.change_terms(edit self, at: Int, pick: Int) {
  Board { terms, stage, jobs } = copy @model.boards[at]
  if stage is not :open { return }
  metal = if jobs.is_empty() { metals[pick % 4] } else { terms.metal }
  edited = Terms { ..terms, metal, price: min(terms.price, prices[pick % 3]), fee: fees[pick % 5] }
  saving = Server.steward.set_terms(@ids[at], Edit.of(terms, edited))
  if jobs.any(
    ((job, _)) => Board { terms: edited }.cost(job.wanted) > Board { terms }.cost(job.wanted)
  ) {
    expect @sam.send(saving) fails e and e.message.starts_with("That fee would raise the cost")
    return
  }

  @model.boards[at].terms = @sam.send(saving)
  @model.go_through(at)
}

fn Shop.lock_or_reopen(edit self, at: Int) {
  if @model.boards[at].jobs.is_empty() { return }
  stage: Stage = if @model.boards[at].stage is :open { :locked } else { :open }
  told_of = @members.map(it => copy it.1)
  seen = Seen.of(@sam.send(Server.sheets.one(@ids[at])).revision)
  @sam.send(Server.steward.set_stage(@ids[at], seen, stage, told_of))
  @model.boards[at].stage = stage
  @model.go_through(at)
}

fn Shop.disable_or_enable(edit self, who: Int) {
  @model.is_disabled[who] = not @model.is_disabled[who]
  @sam.send(Server.people.set_disabled(@members[who].1, @model.is_disabled[who]))
  if not @model.is_disabled[who] { @members[who].0 = signed_in(names[who]) }
}

fn Shop.expect_agreement(self) {
  for i, board in @model.boards {
    expect @sam.send(Server.sheets.one(@ids[i])).orders
        .map(it => ("{it.label} {it.owner} {it.cost.units}", copy it.places))
      == board.jobs.map(
        ((job, places)) => ("{job.label} {names[job.owner]} {board.cost(job.wanted)}", copy places)
      )
  }

  listed = @sam.send(Server.steward.waiting_lists()).lists.flat_map(it => it.orders)
  expect listed.sorted_by(it => it.id[..]).map(it => copy it.label)
    == @model.waiting.map(it => copy it.label)
}

// A step's numbers choose its kind, its sheet, its member and the rest.
type Steps = List<(u8, u8, u8, u8)> where 50 <= it.size <= 70

test "after any history, the sheets, the lists and the mail are the model's" (steps: Steps) {
  set_time_limit(3m)
  play(() => {
    members = names.map(name => invited(name))
    var shop = Shop { model: Model {}, sam: invited("sam", :steward).0, members, ids: [] }
    since = checkpoint()
    shop.open(0)
    for i, (kind, sheet, member, number) in steps {
      // Adding `i` keeps a history varied even if its numbers are all small.
      (at, who, pick) = ((Int(sheet) + i) % shop.ids.size, (Int(member) + i) % 3, Int(number) + i)
      match (Int(kind) + 7 * i) % 16 {
        0..=7 => shop.ask(at, who, pick, "Part {i}")
        8..=10 => shop.take_off(at, pick, Remover.all[pick % 3])
        11 => shop.take_off(at, pick, :its_owner)
        12 => shop.change_terms(at, pick)
        13 => shop.lock_or_reopen(at)
        14 => shop.disable_or_enable(who)
        else => if shop.ids.size < 4 { shop.open(pick) }
      }

      shop.expect_agreement()
    }

    wait(5m)
    expect names.map(name => mail_count(since, name)) == shop.model.mails.list()
  })
}

// ## Calls that overlap

test "freed room goes to the waiting order, whenever a later order, a join or a lock arrives" {
  set_time_limit(2m)
  lags = [1, each(0..3), each(0..3), each(0, 2)]
  play(() => {
    ((sam, id, ann), large) = (sam_and_full_sheet(), blanks(1, 900, 400))
    (bo, cy, di) = (invited("Bo").0, invited("Cy").0, invited("Di").0)
    _ = wait_for(bo, id, large)
    (anns, offer) = (newest_order(sam, id), Seen.of(plain_steel().offer()))
    told = race(lags, i => match i {
      0 => ann.send(Server.orders.withdraw(anns))
      1 => cy.send(Server.orders.place(id, offer, large, "Late"))
      2 => _ = di.send(Server.waiting.join(id, offer, large.blank, 1, 200, "Late"))
      else => sam.send(Server.steward.set_stage(id, Seen.of(2), :locked))
    })

    is_locked_first = lags[3] == 0
    expect told == [not is_locked_first, false, true, is_locked_first]
    if is_locked_first {
      move(sam, id, [:open])
      withdraw(ann)
    }

    expect orders_on(sam, id) == ["Bo 0 0 $144.00"] and still_waiting(di) == ["Late"]
  })
}

test "an order that two sheets, its owner and a steward all go for ends in just one place" {
  set_time_limit(2m)
  lags = [each(0..3), 1, each(0..3), each(0..3)]
  play(() => {
    ((sam, id, ann), (bo, _)) = (sam_and_full_sheet(), invited("Bo"))
    _ = wait_for(bo, id, blanks(1, 300, 200))
    (anns, bos) = (newest_order(sam, id), first_waiting(sam))
    told = race(lags, i => match i {
      0 => ann.send(Server.orders.withdraw(anns))
      1 => _ = sam.send(Server.steward.open_sheet(plain_steel()))
      2 => sam.send(Server.steward.remove_waiting(bos, "No"))
      else => if lags[3] < 2 { bo.send(Server.orders.withdraw(bos)) }
    })

    (is_removed, is_withdrawn) = (told[2], told[3] and lags[3] < 2)
    expect told[0] and told[1] and (lags[3] == 2 or is_removed != is_withdrawn)
    left = bo.send(Server.my_pieces.list()).map(it => it.progress.name).join(" ")
    expect left == if is_removed { "removed" } else if is_withdrawn { "" } else { "ordered" }
    expect sam.send(Server.sheets.current()).sum(it => it.orders.size)
      == if left == "ordered" { 1 } else { 0 }
  })
}

test "a crash leaves the room either still taken, or given to the waiting order with one mail" {
  set_time_limit(2m)
  play(() => {
    ((sam, id, ann), (bo, _)) = (sam_and_full_sheet(), invited("Bo"))
    _ = wait_for(bo, id, blanks(1, 300, 200))
    withdrawing = Server.orders.withdraw(newest_order(sam, id))
    set_peer("smtp", :down, optional: true)
    _ = simulate(() => ann.post_call(withdrawing))
    kill()
    start([])
    if still_waiting(bo).size == 1 {
      expect orders_on(sam, id) == ["Ann 0 0 $160.00"]
      ann.send(withdrawing)
    }

    expect orders_on(sam, id) == ["Bo 0 0 $24.00"]
    since = checkpoint()
    set_peer("smtp", :ok, optional: true)
    wait(20m)
    expect mail_count(since, "bo") == 1
  })
}
