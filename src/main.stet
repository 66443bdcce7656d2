// crosscheck POLICY [--requests N] [--seed N] [--hours A-B] [--timeout SECONDS] [--summary]
import cli
import io
import system
import ./compiler
import ./coverage { coverage_of }
import ./cross_check { Outcomes }
import ./generator
import ./parser
import ./policy { Window }
import ./report

// Checks the older compiler's bytecode for a policy against a direct reading of its rules.
data Options {
  policy: cli.File,
  requests: generator.Count = 10_000,  // generate at most this many requests
  seed: Int = 0,  // choose other requests, if there are too many to try them all
  hours: Window?,  // generate requests only at these hours, written as in a policy
  timeout: compiler.Seconds = 60,  // count a request or a load that takes longer as a crash
  summary: Bool,  // print an entry for each fault, with a count and its smallest example
}

Options is cli.Cli {
  policy as "POLICY",
  requests as "-n --requests N",
  seed as "--seed N",
  hours as "--hours A-B",
  timeout as "--timeout SECONDS"
}

type Failure = bad_policy(Text) | write_failed(Text)

fn print_report(text: Str) {
  io.write_stdout(text) catch e { fail Failure.write_failed("the report is incomplete: {e}") }
}

fn have_all_agreed(outcomes: Outcomes) -> Bool { outcomes.all((_, outcome) => outcome is :agreed) }

// Returns whether the two verdicts agreed on every request.
fn run(options: Options) -> Bool {
  // The file is read once, so both readings and every rebuild have the same policy.
  claim io.read_text.calls.size <= 1
  claim before compiler.start(source, _) { io.read_text returned source }
  claim before cross_check.run(rules, _, _) {
    any parser.parse(source) returned parsed { io.read_text returned source and parsed == rules }
  }

  // Every request that's generated for those rules is checked.
  claim before cross_check.run(rules, requests, _) {
    any generator.requests_for(given, count, _, hours) returned generated {
      given == rules
        and count == options.requests
        and hours == options.hours
        and generated == requests
    }
  }

  // What's printed is the report on this run, and only a run with no finding at all passes.
  claim if succeeds and not options.summary {
    any cross_check.run(rules, requests, _) returned findings {
      io.printed()
          == report.plain_text(rules, findings, coverage_of(rules, requests, options.hours)).bytes
        and result == every _, outcome in findings.outcomes { outcome == :agreed }
    }
  }

  claim if succeeds and options.summary {
    any cross_check.shrink_for_summary(rules, _, _) returned outcomes {
      any cross_check.run(given, requests, _) returned _ {
        given == rules
          and io.printed()
            == report.summary_text(
              rules,
              outcomes,
              coverage_of(rules, requests, options.hours),
            ).bytes
          and result == every _, outcome in outcomes { outcome == :agreed }
      }
    }
  }

  // A summary starts from all that the check found.
  claim before cross_check.shrink_for_summary(rules, outcomes, _) {
    any cross_check.run(given, _, _) returned findings {
      given == rules and findings.outcomes == outcomes
    }
  }

  source = io.read_text(options.policy.path()) catch e { fail Failure.bad_policy("{e}") }
  rules = parser.parse(source) catch e {
    fail Failure.bad_policy("line {e.line_number}: {e.problem.message}")
  }

  var older = compiler.start(source, options.timeout) catch e {
    fail Failure.bad_policy("the compiler can't load this policy: {e.message}")
  }

  requests = generator.requests_for(rules, options.requests, options.seed, options.hours)
  coverage = coverage_of(rules, requests, options.hours)
  findings = cross_check.run(rules, requests, request => older.ask(request))
  if options.summary {
    outcomes =
      cross_check.shrink_for_summary(rules, findings.outcomes, request => older.ask(request))
    print_report(report.summary_text(rules, outcomes, coverage))
    have_all_agreed(outcomes)
  } else {
    print_report(report.plain_text(rules, findings, coverage))
    have_all_agreed(findings.outcomes)
  }
}

fn report_error(exit_code: u8, message: Str) -> u8 {
  io.report(exit_code, "crosscheck: {system.unquoted_line(message)}")
}

fn main() -> u8 {
  claim after cli.read(_, _, _, _, _) returned _ { run called }
  claim if run called { (result == 0) == run returned true }

  options = cli.read<Options>("crosscheck") catch e { return cli.report(e) }
  has_agreed = run(options) catch failure {
    return match failure {
      :bad_policy(message) => report_error(2, message)
      :write_failed(message) => report_error(3, message)
    }
  }

  if has_agreed { 0 } else { 1 }
}
