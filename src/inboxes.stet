// Keeps track of what has been sent to each machine, for the messages that a line waits for without
// naming them.
part of reader

// What the lines so far have sent to one machine.
type Inbox {
  // The message that a bare "replies" answers.
  latest: Size? = none,
  // Set by a timeout, after which a plain line doesn't wait for `latest`.
  has_given_up: Bool = false,
  // The last message from each sender, unless a timeout gave up on it.
  last_from: Map<Size, Size> = Map(),
  // The last message from each sender that this machine had sent a request to.
  fetches: Map<Size, Fetch> = Map(),
  // The messages that no timeout has given up on.
  expected: Set<Size> = Set(),
}

// A message that came back from a machine, and the last request to that machine above it.
data Fetch { request: Size, response: Size }

// A line that doesn't say when it happens follows from the last message to its machine. It may also
// be an answer to the last one from the machine that it writes to, so it waits for both.
fn Reader.implied_waits(self, machine: Size, recipient: Size?) -> List<Size> {
  proved require @is_in_step()
  claim meaning.are_sent_to(@script.steps, result, machine)
  claim every message in 0..@script.steps.size {
    result.has(message) == meaning.follows_from(@script.steps, message, machine, recipient)
  }

  inbox = @inboxes[machine]
  var awaited = List<Size>()
  if recipient is some(to) and inbox.last_from.get(to) is some(index) { awaited.push(index) }
  if not inbox.has_given_up and inbox.latest is some(index) { _ = awaited.push_unique(index) }
  awaited
}

// Returns the last message back from each third machine that this one has sent a request to since
// the message that it's answering.
fn Reader.fetched_for(self, machine: Size, answered: Size) -> List<Size> {
  proved require are_inboxes_of(@inboxes, @script.steps) and are_fetches_of(@inboxes, @script.steps)
  proved require answered < @script.steps.size
  claim meaning.are_sent_to(@script.steps, result, machine)
  claim every message in 0..@script.steps.size {
    result.has(message) == meaning.is_fetched(@script.steps, message, machine, answered)
  }

  inbox = @inboxes[machine]
  var fetched = List<Size>()
  for sender, fetch in inbox.fetches {
    invariant every message in fetched {
      meaning.is_sent_to(@script.steps, message, machine)
        and meaning.is_fetched(@script.steps, message, machine, answered)
    }

    invariant every message in 0..@script.steps.size {
      if meaning.is_fetched(@script.steps, message, machine, answered) {
        fetched.has(message) or _rest.has(@script.steps[message].machine)
      }
    }

    is_third = sender != @script.steps[answered].machine
    if is_third and fetch.request > answered and inbox.expected.has(fetch.response) {
      fetched.push(fetch.response)
    }
  }

  fetched.sort()
  fetched
}

fn Reader.note_in_inboxes(edit self, action: Action) {
  proved require @has_just_added(action) and are_inboxes_of(@inboxes, all_but_last(@script.steps))
  claim are_inboxes_of(@inboxes, @script.steps) and @inboxes.size == old @inboxes.size
  claim every machine, inbox in @inboxes {
    identical(inbox.fetches, (old @inboxes)[machine].fetches)
  }

  steps = @script.steps[..]
  index = steps.size - 1
  if action.start is not :unstated and action.deed is not :reply(..) {
    @inboxes[steps[index].machine].note_wait(steps, steps[index].trigger)
  }

  if steps[index].message is some(sent) { @inboxes[sent.to].note_message(steps, index) }
}

fn Reader.note_fetch(edit self, action: Action) {
  proved require @has_just_added(action) and are_inboxes_of(@inboxes, @script.steps)
  proved require are_requests_of(@last_requests, all_but_last(@script.steps))
  proved require are_fetches_of(@inboxes, all_but_last(@script.steps))
  claim are_requests_of(@last_requests, @script.steps) and are_fetches_of(@inboxes, @script.steps)
  claim are_inboxes_of(@inboxes, @script.steps) and @inboxes.size == old @inboxes.size

  index = @script.steps.size - 1
  from = @script.steps[index].machine
  to = @script.steps[index].message?.to else return
  if @last_requests.get((to, from)) is some(request) {
    @inboxes[to].fetches[from] = Fetch { request, response: index }
  }

  if action.deed is :send(..) { @last_requests[(from, to)] = index }
}

// The lines after a wait follow from the message that it names.
fn Inbox.note_wait(edit self, steps: [Step], trigger: Trigger) {
  match trigger {
    :meanwhile | :at(_) => {}
    :arrivals(awaited) => @note_message(steps, awaited[0])
    :timeout(_, some(index)) => {
      @has_given_up = true
      @latest = index
      _ = @last_from.swap_remove(steps[index].machine)
      @expected.swap_remove(index)
    }
    :timeout(_, none) => {
      @has_given_up = true
      @last_from.clear()
      @expected.clear()
    }
  }
}

fn Inbox.note_message(edit self, steps: [Step], index: Size) {
  @latest = index
  @has_given_up = false
  @last_from[steps[index].machine] = index
  @expected.add(index)
}
