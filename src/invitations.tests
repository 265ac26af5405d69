// These call the server directly, as anyone could.
import calls { ExportCall }
import tasks
import server/scenarios { TestClient, kill, start, stored_rows }
import ./estates
import ./helpers/hales { ann_with_sample }
import ./helpers/tree { seen_now }
import ./helpers/users {
  admitted, admitting, invited_to, is_shut_out, joined, looks_missing, relatives_of,
  removing_relative,
}
import ./main { play }
import ./relatives
import ./tips

with scenarios

test "nobody can answer another's invitation, or tell that it's there" {
  play(() => {
    ((ann, id), bo, mal) = (ann_with_sample(), joined("bo"), joined("mal"))
    ann.send(admitting(id, "bo"))
    expect looks_missing(mal, id)
    expect ann.send(Server.invitations.accept(id)) fails e and e.kind is :not_found
    expect invited_to(bo) == [id] and relatives_of(ann, id) == ["bo invited"]
    ann.send(removing_relative(ann, id, "bo"))
    expect looks_missing(bo, id) and looks_missing(mal, id)
  })
}

test "invitations are in the order that they were sent, and go with a deleted estate" {
  play(() => {
    (ann, bo) = (joined("ann"), joined("bo"))
    ids = List.filled_by(3, _ => ann.send(Server.estates.open_sample()))
    for i in [1, 2, 0] { ann.send(admitting(ids[i], "bo")) }
    expect invited_to(bo) == [ids[0], ids[2], ids[1]]
    ann.send(Server.estates.delete(ids[2], seen_now(ann, ids[2])))
    expect invited_to(bo) == [ids[0], ids[1]] and invited_to(ann).is_empty()
  })
}

test "someone who left or was removed has to accept again" {
  play(() => {
    (ann, id) = ann_with_sample()
    bo = admitted(ann, id, "bo")
    match each("left", "removed") {
      "left" => bo.send(Server.relatives.leave(id))
      else => ann.send(removing_relative(ann, id, "bo"))
    }

    expect bo.send(Server.invitations.accept(id)) fails e and e.kind is :not_found
    ann.send(admitting(id, "bo"))
    expect invited_to(bo) == [id] and is_shut_out(bo, id)
    expect relatives_of(ann, id) == ["bo invited"]
    bo.send(Server.invitations.accept(id))
    expect bo.send(Server.estates.show(id)) succeeds
  })
}

test "an estate that was accepted outlasts a block, and an answer from an older screen" {
  play(() => {
    (ann, id) = ann_with_sample()
    (bo, other_id) = (admitted(ann, id, "bo"), ann.send(Server.estates.open_sample()))
    for answer in Answer.all {
      expect bo.send(answering(answer, id)) fails e
        and e.message == "You've already accepted that invitation."
    }

    ann.send(admitting(other_id, "bo"))
    bo.send(Server.invitations.block(other_id))
    expect bo.send(Server.estates.list()).map(it => Text(it.id)) == [id]
    bo.send(Server.tips.send(id, 0, "Hello"))
    expect relatives_of(ann, id) == ["bo accepted"]
  })
}

test "accepting and blocking count among the day's changes, and declining and unblocking don't" {
  play(() => {
    ((ann, id), bo, answer) =
      (ann_with_sample(), joined("bo"), each(Answer.accept, :decline, :block))
    ann.send(admitting(id, "bo"))
    before = stored_rows("tallies")
    bo.send(answering(answer, id))
    after = stored_rows("tallies")
    expect (after == before) == (answer == :decline)
    bo.send(Server.invitations.unblock("ann@example.com"))
    expect stored_rows("tallies") == after
  })
}

test "an acceptance that races a refusal and a removal never outlasts either" {
  play(() => {
    ((ann, id), bo) = (ann_with_sample(), joined("bo"))
    ann.send(admitting(id, "bo"))
    removal = removing_relative(ann, id, "bo")
    simulate(only: [], () => {
      replies = tasks.map_index(3, device => match device {
        0 => bo.post_call(Server.invitations.accept(id))
        1 => bo.post_call(Server.invitations.decline(id))
        else => ann.post_call(removal)
      })

      // If he accepted first, her screen was out of date, so she has to press again.
      if replies[0].status() == 200 {
        expect replies[1].status() == 404 and replies[2].contains("changed_elsewhere")
        ann.send(removing_relative(ann, id, "bo"))
      } else {
        expect replies[0].status() == 404 and replies[2].status() == 200
      }

      expect is_shut_out(bo, id) and relatives_of(ann, id).is_empty()
    })
  })
}

// ## Against a model
// Ann is the executor of estates 0 and 1, and Mal of estate 2. Both may admit Bo and Cy.

type Answer = accept | decline | block

fn answering(answer: Answer, id: Str) -> ExportCall<()> {
  match answer {
    :accept => Server.invitations.accept(id)
    :decline => Server.invitations.decline(id)
    :block => Server.invitations.block(id)
  }
}

type Kin = bo | cy
type EstateNumber = Int where 0 <= it < 3
type Move = admit | answer(Answer) | unblock | leave | remove
data Step { kin: Kin, estate: EstateNumber, move: Move }
type Steps = List<Step> where it.size <= 16

const senders: List<Text> = ["ann@example.com", "ann@example.com", "mal@example.com"]

type Place = outside | invited | accepted

// What one relative has, by NOTES.md.
data Model { places: List<Place> = [:invited, :invited, :invited], blocked: Set<Text> = Set() }

fn Model.shows(self, estate: Int) -> Bool {
  @places[estate] == :invited and not @blocked.has(senders[estate])
}

// Returns false if the move is refused.
fn Model.apply(edit self, estate: Int, move: Move) -> Bool {
  match move {
    :admit if @places[estate] == :outside => @places[estate] = :invited
    :answer(:accept) if @shows(estate) => @places[estate] = :accepted
    :answer(:decline) if @shows(estate) => @places[estate] = :outside
    :answer(:block) if @shows(estate) => _ = @blocked.add(senders[estate])
    :unblock => _ = @blocked.swap_remove(senders[estate])
    :leave if @places[estate] == :accepted => @places[estate] = :outside
    :remove => @places[estate] = :outside
    else => return false
  }

  true
}

test "invitations, estates and the executors' lists agree with a plain model" (steps: Steps) {
  set_time_limit(5m)
  play(() => {
    (ann, kin) = (joined("ann"), [joined("bo"), joined("cy")])
    executors = [copy ann, ann, joined("mal")]
    ids = executors.map(executor => executor.send(Server.estates.open_sample()))
    for estate, id in ids {
      for name in ["bo", "cy"] { executors[estate].send(admitting(id, "{name}")) }
    }

    var models = [Model {}, Model {}]
    for step in steps {
      (executor, id, relative) = (executors[step.estate], ids[step.estate], kin[Int(step.kin)])
      edit model = models[Int(step.kin)]
      if step.move == :remove and model.places[step.estate] == :outside { continue }
      reply = match step.move {
        :admit => executor.post_call(admitting(id, "{step.kin.name}"))
        :answer(answer) => relative.post_call(answering(answer, id))
        :unblock => relative.post_call(Server.invitations.unblock(senders[step.estate]))
        :leave => relative.post_call(Server.relatives.leave(id))
        :remove => executor.post_call(removing_relative(executor, id, step.kin.name))
      }

      refusal = if step.move == :admit { 400 } else { 404 }
      expect reply.status() == if model.apply(step.estate, step.move) { 200 } else { refusal }
    }

    kill()
    start([])
    for who in Kin.all {
      (relative, model) = (kin[Int(who)], models[Int(who)])
      expect relative.send(Server.invitations.blocked()).size == model.blocked.size
      for estate, id in ids {
        place = model.places[estate]
        expect invited_to(relative).has(id) == model.shows(estate)
        expect is_shut_out(relative, id) == (place != :accepted)
        listed = relatives_of(executors[estate], id).first_where(it => it.starts_with(who.name))
        expect (listed else "{who.name} outside") == "{who.name} {place.name}"
      }
    }
  })
}
