// Reads the command's output back, as a user would. Every line has to be understood.
import server/scenarios { run_command }

pub data Transcript { introduction: Text, phases: List<PrintedPhase>, result: List<Said> }

pub data PrintedPhase {
  groups: List<Text>,
  rounds: List<PrintedRound> = [],
  sites: List<PrintedSite> = [],
}

// `notes` are the lines that aren't about a site.
pub data PrintedRound { acts: List<Said> = [], notes: List<Text> = [] }

pub data PrintedSite { state: Text, reason: Text }

// What's said of one site. Sites are numbered from 1.
pub data Said { site: Int, words: Text }

// Runs the command, which has to succeed, and reads what it printed.
pub fn transcript_of(arguments: Str) -> Transcript {
  outcome = run_command(arguments)
  expect outcome.exit_code == 0 and outcome.stderr == ""
  read_transcript(outcome.stdout)
}

fn read_transcript(output: Str) -> Transcript {
  lines = output.lines().filter(line => not line.is_empty())
  var phases = List<PrintedPhase>()
  for line in lines[1..lines.size - 1] {
    if line.strip_prefix("Phase {phases.size + 1}: ") is some(groups) {
      phases.push(PrintedPhase { groups: pieces(groups, "; ") })
    } else {
      phases[phases.size - 1].read_row(line)
    }
  }

  result = lines[lines.size - 1].strip_prefix("Result: ")?.strip_suffix(".") else panic("no result")
  Transcript {
    introduction: lines[0],
    phases,
    result: pieces(result, "; ").flat_map(part => read_sentence(part)),
  }
}

fn PrintedPhase.read_row(edit self, line: Str) {
  match pieces(line, "  ") {
    [label, state, reason] if label == "site {@sites.size + 1}" =>
      @sites.push(PrintedSite { state, reason })
    [label, sentence] if label == "round {@rounds.size + 1}" => {
      @rounds.push(PrintedRound {})
      @rounds[@rounds.size - 1].read_line(sentence)
    }
    [sentence] => @rounds[@rounds.size - 1].read_line(sentence)
    else => panic("can't read '{line}'")
  }
}

fn PrintedRound.read_line(edit self, sentence: Str) {
  if sentence.starts_with("site") {
    @acts += read_sentence(sentence)
  } else {
    @notes.push(sentence)
  }
}

// Reads a sentence such as "sites 1,3-4 voted yes".
pub fn read_sentence(sentence: Str) -> List<Said> {
  (noun, some(rest)) = sentence.cut(' ') else panic("can't read '{sentence}'")
  (ranges, some(words)) = rest.cut(' ') else panic("can't read '{sentence}'")
  var said = List<Said>()
  for range in ranges.split(',') {
    (first, last) = range.cut('-')
    for site in number(first)..=number(last else first) { said.push(Said { site, words }) }
  }

  if noun != if said.size == 1 { "site" } else { "sites" } { panic("wrong noun in '{sentence}'") }
  said
}

// Names sites as a sentence should, given their numbers in order. It's kept apart from report.stet,
// so that a slip there shows.
pub fn site_words(sites: [Int]) -> Text {
  var words: Text = if sites.size == 1 { "site " } else { "sites " }
  for site in sites {
    if not sites.has(site - 1) {
      words.add(if site == sites[0] { "{site}" } else { ",{site}" })
    } else if not sites.has(site + 1) {
      words.add("-{site}")
    }
  }

  words
}

pub fn number(digits: Str) -> Int { digits.to_int() else panic("'{digits}' isn't a number") }

fn pieces(text: Str, separator: Str) -> List<Text> {
  text.split_text(separator).filter(piece => not piece.is_blank()).map(piece => "{piece.trim()}")
}

expect read_sentence("sites 1,3-4 voted yes").map(said => said.site) == [1, 3, 4]
