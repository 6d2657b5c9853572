// Calls that overlap. A simulation of the whole server is too long to try many orders of its tasks,
// so these tests choose when each call arrives, and slow the disk so that it meets the others.
import calls { Seen }
import concurrency_check { Timing }
import tasks
import server/scenarios { TestClient, kill, set_disk_fault, start, wait }
import ../share/geometry { rect }
import ../share/placing { Wanted, blanks }
import ./account { joined }
import ./fixtures { newest_order, ordering, sam_and_sheet }
import ./main { play }
import ./orders
import ./people { invited }
import ./sheets
import ./steward

with scenarios

type Rival = ann | bo | cy

// Di has ordered 60% of the sheet, and the rivals each want all the rest.
data Scene {
  id: Text,
  sam: TestClient,
  di: TestClient,
  rivals: List<TestClient>,
  dis_order: Text,
  di_id: Text,
}

fn set_scene() -> Scene {
  ((sam, id), (di, di_id)) = (sam_and_sheet(), invited("di"))
  di.send(ordering(id, blanks(1, 600, 500)))
  rivals = Rival.all.map(rival => joined(rival.name))
  dis_order = newest_order(sam, id)
  Scene { id, sam, di, rivals, dis_order, di_id }
}

type Action = order(Rival) | withdraw | remove | remove_all | lock | look

// Returns what the caller is told.
fn Scene.act(self, action: Action) -> Text {
  the_rest = Wanted { ..blanks(1, 395, 500), within: rect(605, 0, 395, 500) }
  {
    match action {
      :order(rival) => @rivals[Int(rival)].send(ordering(@id, the_rest))
      :withdraw => @di.send(Server.orders.withdraw(@dis_order))
      :remove => @sam.send(Server.steward.remove_order(@id, @dis_order, "Too large"))
      :remove_all => @sam.send(Server.steward.remove_all_orders(@id, @di_id, "Too large"))
      :lock => @sam.send(Server.steward.set_stage(@id, Seen.of(2), :locked))
      :look => {
        sheet = @sam.send(Server.sheets.one(@id))
        return "{sheet.stage.name}: {sheet.orders.map(order => copy order.owner).join(" ")}"
      }
    }
  } catch e {
    return if e.code == "changed_elsewhere" { "changed" } else { e.message }
  }

  "done"
}

const no_room = "There's no room for that size in that space. "
  + "Someone may have just taken it, so nothing was ordered."

const is_locked = "This sheet is locked for cutting, so it can't be changed."

test "whoever's order arrives first gets the space, though it isn't saved yet" {
  set_time_limit(2m)
  lags = [each(0..3), each(0..3), each(0..3)]
  play(() => {
    scene = set_scene()
    set_disk_fault(:slow(500ms))
    told = tasks.map_index(3, i => {
      wait(100ms * lags[i])
      scene.act(:order(Rival.all[i]))
    })

    winner = told.find_where(it => it == "done") else panic("nobody got it")
    expect lags[winner] == lags.min() and told.count(it => it == no_room) == 2
    expect scene.act(:look) == "open: di {Rival.all[winner].name}"
  })
}

// ## A model that takes one call at a time

data Model { owners: List<Text> = ["di"], is_removed: Bool = false, is_locked: Bool = false }

fn Model.act(edit self, action: Action) -> Text {
  match action {
    :order(rival) => {
      if @is_locked { return is_locked }
      if @owners.any(owner => owner != "di") { return no_room }
      @owners.push(rival.name)
    }
    :withdraw | :remove => {
      if not @owners.has("di") {
        if action is :remove { return "That order is no longer on this sheet." }
        if @is_removed { return "A steward has already removed that order." }
        return "You have no such order."
      }

      if @is_locked { return is_locked }
      @owners.retain(owner => owner != "di")
      @is_removed = action is :remove
    }
    :remove_all => {
      if @is_locked { return is_locked }
      if not @owners.has("di") { return "They have no orders on this sheet." }
      @owners.retain(owner => owner != "di")
      @is_removed = true
    }
    :lock => {
      if self != Model {} { return "changed" }
      @is_locked = true
    }
    :look => return "{if @is_locked { "locked" } else { "open" }}: {@owners.join(" ")}"
  }

  "done"
}

type Actions = List<Action> where 3 <= it.size <= 6

test "calls that overlap get answers that they could have got one at a time" (actions: Actions) {
  set_time_limit(2m)
  play(() => {
    scene = set_scene()
    set_disk_fault(:slow(20ms))
    pace = Timing { gaps: [0s, 0s, 1ms, 10ms, 20ms, 30ms] }
    var records = tasks.map_index(actions.size, i => {
      [concurrency_check.call(actions[i], pace, action => scene.act(action))].list()
    })

    // What they were told also has to be what a restart finds.
    set_disk_fault(:ok)
    kill()
    start([])
    records.push([
      concurrency_check.call(Action.look, Timing { gaps: [1s] }, action => scene.act(action)),
    ])
    violation = concurrency_check.find_violation(
      Model {},
      concurrency_check.merge(records),
      (edit model, call) => call.result == model.act(call.request),
    )

    expect violation is none
  })
}
