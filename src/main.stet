// scald [FILE]
//
// Reads a description of a house's pipes, and reports on its shower.
import cli
import io
import system
import ./entry { Mistake }
import ./house { Amount, Budget }
import ./house_file
import ./network { Combination }
import ./plan
import ./ranking
import ./replacement { Outcome }
import ./report
import ./solver { Passes }
import ./steady { is_steady, is_unfelt }
import ./survey { Survey }
import ./tally { Tally }
import ./terms { Terms }

// Finds how far the shower weakens or heats up when other taps run, and which pipes to replace.
data Options {
  file: cli.File?,  // the house, which is otherwise read from standard input

  // recommend a set of replacements that costs no more than this (0 to 1000000000)
  budget: Amount?,

  include: List<Text>,   // have this pipe, or "the mixer", in the recommended set
  running: List<Text>,   // just show each pipe's flow while this fixture runs
  passes: Passes = 100,  // give up on a combination that hasn't settled in N passes
}
  where Budget.of(budget?.money else 0) is not none, "--budget must be 0 to 1000000000",
    budget is none or running.is_empty(), "--budget can't be used with --running",
    budget is not none or include.is_empty(), "--include can't be used without --budget"

Options is cli.Cli {
  file as "FILE",
  budget as "--budget AMOUNT",
  include as "--include PART",
  running as "--running NAME"
}

fn run(options: Options) -> u8 {
  // Whatever is recommended has a part of each name that was given.
  claim before report.recommendation(shown, _, _, work, _, _) {
    every name in options.include {
      any part in work.parts { shown.name_of(part) == name }
    }
  }

  bytes = io.reader_or_stdin(options.file?.path()).read_all()
  text = bytes.utf8() else return refuse("the house file isn't UTF-8 text")
  home = house_file.parse(text)
  var named = List<Size>()
  for at, name in options.include {
    invariant named.size == at and every earlier, part in named {
      home.price_of(part) is not none and home.name_of(part) == options.include[earlier]
    }

    part =
      home.quoted_part(name) else return refuse("the house has no part \"{name}\" with a quote")
    named.push(part)
  }

  study = Survey.new(home, options.passes)
    else return refuse("the shower is dry even with nothing else running")
  if not options.running.is_empty() { return show_combination(study, options.running) }

  total = study.tally_all()
  io.write_stdout(report.behavior(study, total))
  advised = advice(study, total, named, options)
  io.write_stdout("\n{advised.text}")
  if advised.is_doubtful {
    io.write_stdout(
      "Some sets didn't settle, so a better one may have been missed. Try more --passes.\n"
    )
  }

  if total.unsettled > 0 or advised.is_doubtful { 1 } else { 0 }
}

// Advice is doubtful if a set that could have changed it didn't settle.
data Advice { text: Text, is_doubtful: Bool = false }

fn advice(study: Survey, total: Tally, named: [Size], options: Options) -> Advice {
  // A shower that's steady already gets this line, and nothing to buy.
  claim if Outcome.of(study, total) is not none
      and (total.average_swing < 0.005 or is_unfelt(total, study.comfort)) {
    result.text == "The shower is steady already, so no replacements are ranked.\n"
  }

  // Whatever is recommended has every named part.
  claim before report.recommendation(shown, _, _, work, _, _) {
    identical(shown, study.home) and every part in named { work.parts.has(part) }
  }

  // If nothing is, the reason that's given knows of them too.
  claim before report.no_recommendation(_, _, asked) { asked.named == named }

  // No doubt about a plan is dropped.
  claim every plan.best_within(_, _, _, _, _) returned choice {
    result.is_doubtful != choice.doubts.is_empty()
  }

  // The weakest sprays and the dry spells are today's, and those with just the chosen work done.
  claim before report.recommendation(_, _, _, work, without_work, with_work) {
    identical(without_work, total)
      and identical(with_work, replacement.tally_after(study.home, work.parts, options.passes))
  }

  today = Outcome.of(study, total)
    else return Advice { text: "No replacements are ranked until every combination settles.\n" }
  if is_steady(today, total, study.comfort) {
    return Advice { text: "The shower is steady already, so no replacements are ranked.\n" }
  }

  home = study.home
  ranked = ranking.rank(home, today, options.passes)
  if ranked.is_empty() {
    return Advice { text: "To rank replacements, give some pipes new_bore= and cost=.\n" }
  }

  rows = report.ranking(home, today, ranked)
  budget: Budget = options.budget?.money else return Advice { text: rows }
  terms = Terms { budget, named }
  choice = plan.best_within(home, today, ranked, terms, options.passes)
  chosen = choice.plan
  conclusion = if chosen.parts.is_empty() {
    report.no_recommendation(home, ranked, terms)
  } else {
    after = replacement.tally_after(home, chosen.parts, options.passes)
    report.recommendation(home, today, budget, chosen, total, after)
  }

  Advice { text: "{rows}\n{conclusion}", is_doubtful: not choice.doubts.is_empty() }
}

fn show_combination(study: Survey, names: [Text]) -> u8 {
  var running: Combination = 0
  for name in names {
    if name == "shower" { continue }
    index = study.home.fixtures.find_where(fixture => fixture.name == name)
      else return refuse("the house has no fixture \"{name}\"")
    running |= u32(1) << index
  }

  text = report.combination(study, running)
    else return io.report(1, "scald: that combination didn't settle")
  io.write_stdout(text)
  0
}

fn refuse(message: Str) -> u8 { io.report(2, "scald: {system.unquoted_line(message)}") }

fn main() -> u8 {
  options = cli.read<Options>("scald") catch e { return cli.report(e) }
  run(options) catch failure {
    match failure {
      Mistake { line_number: some(number), message } => refuse("line {number}: {message}")
      Mistake { line_number: none, message } => refuse(message)
      io.Error(reason) => refuse("{reason}")
    }
  }
}
