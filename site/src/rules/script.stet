// A made-up role play, so that there's something to code before anyone has opened a recording.
import ./taps { Millis }

pub table Speaker | label: Str {
  trainee         | "Sam, the trainee"
  client          | "Jo, the client"
}

pub data Line { speaker: Speaker, text: Text, from: Millis, to: Millis }

// Each of Sam's remarks, and Jo's reply.
const exchanges: List<(Text, Text)> = [
  (
    "What brings you in today, Jo?",
    "I’m not sleeping. Since Dad moved in with us, I lie awake listening for him.",
  ),
  ("Even at night, you’re still on duty.", "Exactly. And then I’m useless at work the next day."),
  (
    "Can you tell me more about the nights?",
    "I get him settled by ten. Then I sit in the kitchen, just to hear nothing.",
  ),
  ("How many hours do you sleep?", "Four, maybe five on a good night."),
  ("Do you drink coffee after lunch?", "Sometimes. Not all that much, really."),
  ("Is your phone by the bed?", "Yes. I suppose that’s wrong too."),
  ("You should try leaving it in another room.", "I can’t. It’s how he calls me if he falls."),
  (
    "So the phone is what lets you close your eyes at all.",
    "Yes. Nobody gets that. My sister just says to relax.",
  ),
  ("Mm. Not much help.", "She lives twenty minutes away, and she’s been over twice since March."),
  ("You feel left alone with it?", "I do. And I’m angry, and then I feel guilty for being angry."),
  (
    "Part of you is furious, and part of you thinks you have no right to be.",
    "That’s it. I keep wondering whether to say something to her.",
  ),
  (
    "It sounds like it’s time to have that talk.",
    "Maybe. I don’t know. We aren’t a family that asks for things.",
  ),
  (
    "What would you ask for, if you could?",
    "One night. One night a week when it’s someone else listening.",
  ),
  ("What would that night give you?", "I think I’d be kinder to him. I miss being his daughter."),
  (
    "You want to be his daughter again, and not just his nurse.",
    "Yes. I hadn’t put it like that before.",
  ),
  (
    "There’s a caregivers’ group on Thursdays. You could give them a call.",
    "Perhaps, later on. I think I’d like to start closer to home, with my sister.",
  ),
  ("Okay. Your sister first.", "Before I lose my nerve again, yes."),
  ("How might you begin?", "By telling her that I’m tired. Just that, without the blame."),
  ("Will you see her this week?", "On Sunday. She’s coming for lunch."),
  (
    "You’ve found the words, and you have a day to say them.",
    "I have. It feels a bit lighter already.",
  ),
]

const word_time = 300
const pause = 1000

pub const lines = timed_lines()
pub const remarks: List<Line> = lines.filter(line => line.speaker == :trainee)
pub const length: Millis = lines[lines.size - 1].to + 2 * pause

fn timed_lines() -> List<Line> {
  var timed = List<Line>()
  for (remark, reply) in exchanges {
    speak(edit timed, :trainee, remark)
    speak(edit timed, :client, reply)
  }

  timed
}

fn speak(edit timed: List<Line>, speaker: Speaker, text: Str) {
  from = (timed.last()?.to else 0) + pause
  timed.push(Line { speaker, text, from, to: from + text.words().list().size * word_time })
}

// The last thing that this speaker began to say, at or before `at`.
pub fn latest_line(speaker: Speaker, at: Millis) -> Line? {
  lines.last_where(line => line.speaker == speaker and line.from <= at)
}

pub fn speaker_at(at: Millis) -> Speaker? {
  lines.first_where(line => line.from <= at < line.to)?.speaker
}

// Splits the line into the words that have been said by `at`, and those that are still to come.
pub fn Line.said_by(self, at: Millis) -> (Text, Text) {
  words = @text.words().list()
  said = if at < @from { 0 } else { min((at - @from) / word_time + 1, words.size) }
  (words[..said].join(" "), words[said..].join(" "))
}
