// A query in progress.

part proofs/search

import ./answers { Answer, read_answer }
import ./branch { Branch, Fate, Step, Waiter }
import ./goals { Relation }
import ./memory { MemoId, Memory }
import ./schedule { Schedule, Ticket }
import ./store { Store }

// A search only works while it's being asked for an answer. A copy carries on by itself.
pub type Search {
  relations: Frozen<Map<Text, Relation>>,
  names: List<Text>,
  schedule: Schedule<Branch>,
  memory: Memory,
  pub readonly steps_taken: Size = 0,
  found: ProofOnly<List<Answer>> = proof_only([]),  // The answer for each solution so far.
}
  claim @schedule.is_within(@steps_taken)
  // A caller only waits if it has had every answer so far, so none is owed one when a search ends.
  claim every memo: MemoId {
    every waiter in @schedule.waiters_of(memo) { waiter.has_had_all(memo, @memory) }
  }

pub type Outcome =
  | answer(Answer)
  | finished      // There are no more answers.
  | out_of_steps  // There may be more answers, and asking again carries on from here.

pub data Batch { answers: List<Answer>, stop: Stop }

// Why a batch has no more answers than it does.
pub type Stop = enough | finished | out_of_steps

// Every call that the query can lead to has to be to one of the relations.
internal fn Search.new(
  take relations: Frozen<Map<Text, Relation>>,
  take names: List<Text>,
  query: Relation,
  remembers: Bool,
) -> Search {
  claim result.open_branches() == 1
  claim identical(result.schedule.branch_of(0), some(Branch.new(query)))

  Search {
    relations,
    names,
    schedule: Schedule.new(Branch.new(query)),
    memory: Memory.new(remembers),
  }
}

// The number of branches that have something to do. The search is finished when this is 0. A caller
// that's waiting for a remembered answer isn't counted, since only one of these could find it one.
pub fn Search.open_branches(self) -> Size { @schedule.size() }

// Looks for one more answer, in at most `budget` steps.
pub fn Search.next(edit self, budget: Size) -> Outcome {
  claim old @steps_taken <= @steps_taken <= old @steps_taken + budget
  claim if result is :out_of_steps { @steps_taken == old @steps_taken + budget }
  claim if result is :out_of_steps { @open_branches() > 0 }
  claim if result is :finished { @open_branches() == 0 }

  // Each solution that it comes to is handed over, and nothing else is.
  claim identical(@found, if result is :answer(given) { old @found + [given] } else { old @found })

  for _ in 0..budget {
    if @open_branches() == 0 { break }
    if @step().answer is some(answer) { return :answer(answer) }
  }

  if @open_branches() == 0 { :finished } else { :out_of_steps }
}

// Looks for `count` more answers, in at most `budget` steps for all of them together.
pub fn Search.collect(edit self, count: Size, budget: Size) -> Batch {
  claim old @steps_taken <= @steps_taken <= old @steps_taken + budget
  claim result.answers.size <= count and (result.stop is :enough) == (result.answers.size == count)
  claim if result.stop is :out_of_steps { @steps_taken == old @steps_taken + budget }
  claim if result.stop is :finished { @open_branches() == 0 }
  claim identical(@found, old @found + result.answers)

  start = @steps_taken
  var answers = List<Answer>()
  while answers.size < count {
    match @next(budget - (@steps_taken - start)) {
      :answer(answer) => answers.push(answer)
      :finished => return Batch { answers, stop: :finished }
      :out_of_steps => return Batch { answers, stop: :out_of_steps }
    }
  }

  Batch { answers, stop: :enough }
}

internal type Turn { taken_by: Ticket, answer: Answer? }

// Gives one step to the branch whose turn it is. proofs/search.stet spells out the claims below.
fn Search.step(edit self) -> Turn {
  claim @steps_taken == old @steps_taken + 1
  claim @brings_others_nearer(result.taken_by, old self)
  claim @keeps_what_goes_on(result.taken_by, old self)
  claim @opens_no_other_branch(result.taken_by, old self)
  claim @hands_on_its_solution(result, old self)
  claim identical(@found, old @found + listed(result.answer))

  Move { taken_by, works_for, solution } = @advance()
  solved = solution else return Turn { taken_by, answer: none }
  if works_for is some(memo) {
    @remember(memo, solved)
    return Turn { taken_by, answer: none }
  }

  answer = read_answer(solved, @names)
  @found = proof_only(@found + [answer])
  Turn { taken_by, answer }
}

data Move { taken_by: Ticket, works_for: MemoId?, solution: Store? }

// All of a step, except for handing on the solution that it may come to.
inline fn Search.advance(edit self) -> Move {
  claim @steps_taken == old @steps_taken + 1
  claim @brings_others_nearer(result.taken_by, old self)
  claim result.taken_by < @schedule.unused_ticket()
  claim @schedule.opens_one_at_most(old @schedule)
  claim @has_advanced(result, old self)

  ticket = @schedule.next_turn()
  edit branch = @schedule.branch(ticket)
  worked_for = branch.works_for
  step = branch.step(@relations.value, edit @memory)
  works_for = branch.works_for
  @steps_taken += 1
  begun_memo = if works_for == worked_for { none } else { works_for }
  end_turn(edit @schedule, ticket, take step.fate, take step.waiter, begun_memo)
  Move { taken_by: ticket, works_for, solution: step.solution }
}

// Tells the schedule what came of a branch's step.
inline fn end_turn(
  edit schedule: Schedule<Branch>,
  ticket: Ticket,
  take fate: Fate,
  take waiter: Waiter?,
  begun_memo: MemoId?,
) {
  proved require schedule.is_on_turn(ticket) and (waiter is none or fate is not :splits(_))
  claim schedule.has_ended_turn(old schedule) and ticket < schedule.unused_ticket()
  claim schedule.leaves_others_alone(ticket, old schedule)
  claim schedule.opens_one_at_most(old schedule)
  claim records_fate(schedule, ticket, (old schedule).branch_of(ticket), fate, old schedule)
  claim records_waiter(schedule, waiter, old schedule)

  if take waiter is some(left) {
    schedule.add_waiter(ticket, left.branch.into_owned(), left.memo)
  }

  if begun_memo is some(memo) { schedule.begin_memo(ticket, memo) }

  // So far no branch has changed, and none has been added.
  prove schedule.has_same_branches(old schedule)

  match take fate {
    :goes_on => schedule.end_choice(ticket)
    :tries_more => schedule.note_try(ticket, opened_fact: false)
    :splits(offshoot) => {
      schedule.split(ticket, offshoot.branch)
      schedule.note_try(ticket, opened_fact: offshoot.is_fact)
    }
    :pays => schedule.pass(ticket)
    :ends => schedule.close(ticket)
  }
}

// Hands a solution to the memo that its branch works for.
fn Search.remember(edit self, memo: MemoId, solution: Store) {
  claim identical(@memory, with_answer(old @memory, memo, solution))
  claim @wakes_for_a_new_answer(memo, old self)
  claim @schedule.only_adds_branches(old @schedule)

  if @memory.add_answer(memo, solution) { @schedule.wake(memo) }
}
