// scald [FILE]
//
// Reads a description of a house's pipes, and reports on its shower.
import cli
import io
import system
import ./advice { advise }
import ./entry { Mistake }
import ./house { Amount, Budget }
import ./house_file
import ./network { Combination }
import ./replacement
import ./report
import ./solver { Passes }
import ./survey { Survey }
import ./terms { Terms }

// Finds how far the shower weakens or heats up when other taps run, and which pipes to replace.
data Options {
  file: cli.File?,  // the house, which is otherwise read from standard input

  // recommend a set of replacements that costs no more than this (0 to 1000000000)
  budget: Amount?,

  include: List<Text>,   // have this pipe, or "the mixer", in the recommended set
  running: List<Text>,   // just show each pipe's flow while this fixture runs
  passes: Passes = 100,  // give up on a combination that hasn't settled in N passes
}
  where Budget.of(budget?.money else 0) is not none, "--budget must be 0 to 1000000000",
    budget is none or running.is_empty(), "--budget can't be used with --running",
    budget is not none or include.is_empty(), "--include can't be used without --budget"

Options is cli.Cli {
  file as "FILE",
  budget as "--budget AMOUNT",
  include as "--include PART",
  running as "--running NAME"
}

fn run(options: Options) -> u8 {
  // Whatever is recommended has a part of each name that was given.
  claim before report.recommendation(shown, _, _, work, _, _) {
    every name in options.include {
      any part in work.parts { shown.name_of(part) == name }
    }
  }

  bytes = io.reader_or_stdin(options.file?.path()).read_all()
  text = bytes.utf8() else return refuse("the house file isn't UTF-8 text")
  home = house_file.parse(text)
  var named = List<Size>()
  for at, name in options.include {
    invariant named.size == at and every earlier, part in named {
      home.price_of(part) is not none and home.name_of(part) == options.include[earlier]
    }

    part =
      home.quoted_part(name) else return refuse("the house has no part \"{name}\" with a quote")
    named.push(part)
  }

  study = Survey.new(home, options.passes)
    else return refuse("the shower is dry even with nothing else running")
  if not options.running.is_empty() { return show_combination(study, options.running) }

  // Each name that was given is that of a named part.
  prove every at, name in options.include { study.home.name_of(named[at]) == name }
  show_report(study, named, options)
}

fn show_report(study: Survey, named: [Size], options: Options) -> u8 {
  // The advice that's worded is the one that was decided.
  claim before report.advice(_, _, worded) {
    any advise(_, _, _, _) returned decided { identical(worded, decided) }
  }

  // Whatever is recommended has every named part.
  claim before report.recommendation(shown, _, _, work, _, _) {
    identical(shown, study.home) and every part in named { work.parts.has(part) }
  }

  // If nothing is, the reason that's given knows of them too.
  claim before report.no_recommendation(_, _, asked) { asked.named == named }

  // The weakest sprays and the dry spells are today's, and those with just the chosen work done.
  claim before report.recommendation(_, _, _, work, without_work, with_work) {
    identical(without_work, study.tally_all())
      and identical(with_work, replacement.tally_after(study.home, work.parts, options.passes))
  }

  total = study.tally_all()
  io.write_stdout(report.behavior(study, total))

  terms = options.budget.map(amount => Terms { budget: amount.money, named })
  advice = advise(study, total, terms, options.passes)
  io.write_stdout("\n{report.advice(study.home, total, advice)}")
  if total.unsettled > 0 or advice.is_doubtful() { 1 } else { 0 }
}

fn show_combination(study: Survey, names: [Text]) -> u8 {
  var running: Combination = 0
  for name in names {
    if name == "shower" { continue }
    index = study.home.fixtures.find_where(fixture => fixture.name == name)
      else return refuse("the house has no fixture \"{name}\"")
    running |= u32(1) << index
  }

  text = report.combination(study, running)
    else return io.report(1, "scald: that combination didn't settle")
  io.write_stdout(text)
  0
}

fn refuse(message: Str) -> u8 { io.report(2, "scald: {system.unquoted_line(message)}") }

fn main() -> u8 {
  options = cli.read<Options>("scald") catch e { return cli.report(e) }
  run(options) catch failure {
    match failure {
      Mistake { line_number: some(number), message } => refuse("line {number}: {message}")
      Mistake { line_number: none, message } => refuse(message)
      io.Error(reason) => refuse("{reason}")
    }
  }
}
