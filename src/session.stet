// Carries out one caller's requests, and holds what's remembered between them. A report whose
// figures are missing is put aside, so that it holds up nothing else.
import tasks
import server/listener
import server/saved_state { Watch }
import ./alarm
import ./bookmark { Bookmark }
import ./books { Books }
import ./listings { Subject }
import ./loading
import ./periods
import ./questions { CompanyMonth, Question }
import ./refusal { Refusal }
import ./replies { Reply, Waiting }
import ./reports { Topic }
import ./requests { RequestId }
import ./state { database, State }
import ./threads { compute }
import ./unused
import ./waiting { WaitingRoom }

pub unique type Session {
  pub readonly alarm: Watch,  // When it's due, call `answer_waiters`.
  pub bookmark: Bookmark = Bookmark(),
  room: WaitingRoom,
  cache: unused.Cache = unused.Cache(),
}

pub fn Session.new() -> Session {
  room = WaitingRoom()
  Session { alarm: alarm.for_unblocking_loads(room), room }
}

pub fn Session.respond(edit self, id: RequestId, line: [u8]) -> Reply {
  reply = @carry_out(id, line) catch Refusal(problem) { Reply.error(problem) }
  if reply is :waiting(_) { @alarm = alarm.for_any_load(@room) }
  reply
}

// Sends each waiting report that can now be answered or refused.
pub fn Session.answer_waiters(edit self, send: fn(RequestId, take Reply) fails listener.EndReason) {
  for waiter in @room.take_unblocked(database.state()) {
    // A report that still has to wait sends nothing, so nothing else here lets other callers in.
    if not tasks.yield_now() { fail listener.EndReason.aborted }

    reply = @try_report(waiter.id, waiter.question) catch Refusal(problem) { Reply.error(problem) }

    // The caller was already told that it's waiting.
    if reply is not :waiting(_) { send(waiter.id, reply) }
  }

  @alarm = alarm.for_unblocking_loads(@room)
}

fn Session.carry_out(edit self, id: RequestId, line: [u8]) -> Reply {
  match requests.parse(line) {
    :figures(load) => :loaded(loading.load_figures(load))
    :ownership(load) => :loaded(loading.load_tree(load))
    :rates(load) => :loaded(loading.load_rates(load))
    :tolerance(load) => :loaded(loading.load_tolerance(load))
    :report(question) => @try_report(id, question)
    :expand(request) => @show_page(request.handle, :parts(request.by), request.offset)
    :flags(request) => @show_page(request.handle, :flags, request.offset)
  }
}

fn Session.show_page(edit self, handle: Text, topic: Topic, offset: Size) -> Reply {
  subject = Subject { handle, topic }
  listing = @bookmark.find(subject) else listings.open(database.state(), subject)
  reply = compute(() => listing.page_at(offset))
  @bookmark.mark(subject, listing, reply.has_next_page())
  reply
}

// All of a report is read from one state, whatever is loaded while it's being made.
fn Session.try_report(edit self, id: RequestId, question: Question) -> Reply {
  saved = database.state()
  if question.through is none {
    @try_month(saved, id, question)
  } else {
    @try_period(saved, id, question)
  }
}

fn Session.try_month(edit self, saved: State, id: RequestId, question: Question) -> Reply {
  require question.through is none

  match books.gather(saved, question.about(question.month)) {
    :ready(gathered) => {
      left_out = @find_unused(saved, gathered)
      compute(() => reports.report(gathered, left_out.shown()))
    }
    :missing(missing) => {
      blockers = waiting.blockers_among(missing)
        .map(company => CompanyMonth { month: question.month, company })
      @room.add(saved, id, question, blockers)
      :waiting(Waiting { missing: missing.map(company => :in_month(company)) })
    }
  }
}

fn Session.try_period(edit self, saved: State, id: RequestId, question: Question) -> Reply {
  match compute(() => periods.gather(saved, question)) {
    :ready(period) => {
      var left_out = unused.UnusedInPeriod {}
      for gathered in period.books {
        left_out.add(gathered.query.month, @find_unused(saved, gathered))
      }

      compute(() => reports.report(period.value, left_out.shown()))
    }
    :missing(missing) => {
      @room.add(saved, id, question, waiting.blockers_among(missing))
      :waiting(Waiting { missing: missing.map(each => :in_period(each)) })
    }
  }
}

fn Session.find_unused(edit self, saved: State, gathered: Books) -> unused.Unused {
  month = gathered.query.month
  found = @cache.get(saved, month) else compute(() => unused.find(saved, gathered))
  @cache.put(saved, month, found)
  found
}
