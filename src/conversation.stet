// A game with a person at the terminal, from the greeting to the appeal.
import io
import system
import ./candidates { Candidates }
import ./game { Verdict }
import ./question { Question }
import ./rules { Rules }
import ./voice

pub type Unfinished = walked_away | input_ended

pub spec fn has_io_failed() -> Bool { io.write_stdout failed _ or io.read_stdin_line failed _ }

fn read_line() -> List<u8>? {
  io.write_stdout(voice.prompt)
  io.read_stdin_line(system.no_limit)
}

// She asks again until she understands, so that a typing mistake never counts as an answer.
fn read_answer() -> Bool {
  claim if succeeds {
    last io.read_stdin_line returned some(line)
      and voice.parse_reply(line) == if result { :yes } else { :no }
  }

  // She never passes over a reply that she understands.
  claim before io.read_stdin_line(_) {
    every io.read_stdin_line(_) returned line {
      line is some(typed) and voice.parse_reply(typed) is none
    }
  }

  // She gives up only at a q or at the end of the input, and never takes one for the other.
  claim (fails Unfinished.walked_away)
    == (last io.read_stdin_line returned some(line) and voice.parse_reply(line) == :quit)
  claim (fails Unfinished.input_ended) == (last io.read_stdin_line returned none)
  claim if has_io_failed() { fails io.Error }

  loop {
    line = read_line() else fail Unfinished.input_ended
    match voice.parse_reply(line) {
      some(:yes) => return true
      some(:no) => return false
      some(:quit) => fail Unfinished.walked_away
      none => io.write_stdout(voice.not_understood)
    }
  }
}

fn ask_person(remark: Str, question: Question, candidates: Candidates) -> Bool {
  claim before read_answer {
    last io.write_stdout(shown) returned _ and shown.ends_with(voice.ask(question, candidates))
  }

  claim never uses Stdin except [read_answer]
  claim read_answer.calls.size <= 1
  claim if succeeds { last read_answer returned is_yes and is_yes == result }

  io.write_stdout(remark + voice.ask(question, candidates))
  read_answer()
}

spec fn yeses_read() -> Int {
  io.read_stdin_line.calls.count(call => {
    call.result is some(some(line)) and voice.parse_reply(line) == :yes
  })
}

// The player has no appeal to make, or says yes to everything.
spec fn has_dropped_appeal() -> Bool {
  yeses_read() >= 2
    or io.read_stdin_line returned none
    or any io.read_stdin_line(_) returned some(line) {
      line.trim().is_empty() or voice.parse_reply(line) is some(:no) | some(:quit)
    }
}

// It's easy to misread a range, and so to tell a lie too many without knowing it.
fn hear_appeal(verdict: Verdict) {
  // An appeal is never lost: she answers the number that was typed, unless the player drops it.
  claim if succeeds and not has_dropped_appeal() {
    last io.read_stdin_line returned some(line)
      and voice.parse_number(line, verdict.rules.top) is some(number)
      and io.write_stdout(voice.answer_appeal(verdict, number)) returned _
  }

  // Once it's dropped she reads no more, so `yes | sphinx` isn't asked for a number forever.
  claim before io.read_stdin_line(_) { not has_dropped_appeal() }
  claim if has_io_failed() { fails io.Error }

  io.write_stdout(voice.invite_appeal)
  var has_said_yes = false
  while read_line() is some(line) and not line.trim().is_empty() {
    invariant yeses_read() == Int(has_said_yes)

    if voice.parse_reply(line) is some(reply) {
      // The first yes may mean that she's wrong, so she still asks for the number.
      if reply is not :yes or has_said_yes { return }
      has_said_yes = true
    } else if voice.parse_number(line, verdict.rules.top) is some(number) {
      io.write_stdout(voice.answer_appeal(verdict, number))
      return
    }

    io.write_stdout(voice.not_a_number(verdict.rules.top))
  }
}

// The verdict that the game reached has been written, just as the voice words it.
spec fn has_shown_verdict() -> Bool {
  last game.play returned verdict and io.write_stdout(voice.pronounce(verdict)) returned _
}

pub fn play_with_person(rules: Rules) {
  // Whatever is typed, she never runs out of questions or of numbers.
  claim never panics except ["deep recursion"]

  // The game that she describes and plays is the one that was chosen.
  claim before game.play(played, _) {
    played == rules and io.write_stdout(voice.greeting(rules)) returned _
  }

  // She gets to the verdict, unless the player leaves or the input or the output breaks.
  claim if succeeds {
    has_shown_verdict() or read_answer failed Unfinished.walked_away
  }

  claim if fails { has_io_failed() or read_answer failed Unfinished.input_ended }

  // What's recorded is the question that was just shown and the reply that was just read. The
  // heading was for the game as it then stood.
  claim before Candidates.record(candidates, answer) {
    last ask_person(_, shown, counted) returned is_yes
      and shown == answer.question
      and counted == candidates
      and is_yes == answer.is_yes
  }

  // No reply is lost.
  claim before ask_person(_, _, _) {
    after ask_person(_, _, _) returned _ { Candidates.record called }
  }

  // An appeal comes after the verdict, and is against that verdict.
  claim before hear_appeal(appealed) {
    has_shown_verdict() and last game.play returned verdict and appealed == verdict
  }

  // Every verdict can be appealed.
  claim if succeeds {
    hear_appeal returned _ or read_answer failed Unfinished.walked_away
  }

  // Nothing else can read a reply, and so lose it.
  claim never uses Stdin except [ask_person, hear_appeal]

  io.write_stdout(voice.greeting(rules))
  var banter = voice.Banter.new(rules)
  verdict = game.play(rules, (question, candidates) => {
    ask_person(banter.remark(candidates), question, candidates)
  }) catch Unfinished.walked_away {
    io.write_stdout(voice.farewell)
    return
  }

  io.write_stdout(voice.pronounce(verdict))
  hear_appeal(verdict)
}
