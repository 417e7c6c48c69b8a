// The checkpoint format: a heading, the job, and a CRC-32 of both in four little-endian bytes.
import bytes { Bytes }
import crc
import ./chase { Chase, Count, Limits, a_chase_has_one_end, legs_join_up }
import ./job { Job }
import ./number { Number }
import ./survey { Survey }

const chase_heading = "reverse-and-add checkpoint\n"
const survey_heading = "reverse-and-add survey\n"
const checksum_size = 4

// Room for all but the words, so that a long file is built without being moved.
const max_framing_size = 256

data SavedChase { start: List<u64>, limits: Limits, steps: Count, number: List<u64> }

SavedChase is Bytes { is_saved = true }

pub fn encode(job: Job) -> List<u8> {
  var file = match job {
    :chase(chase) => encode_chase(chase)
    :survey(survey) => encode_survey(survey)
  }

  file.put_le32(crc.crc32(0, file))
  file
}

fn encode_chase(chase: Chase) -> List<u8> {
  saved = SavedChase {
    start: chase.start.words,
    limits: chase.limits,
    steps: chase.steps,
    number: chase.number.words,
  }

  var file = copy chase_heading.bytes
  file.reserve(8 * (saved.start.size + saved.number.size) + max_framing_size)
  bytes.encode_to(saved, edit file)
  file
}

fn encode_survey(survey: Survey) -> List<u8> {
  var file = copy survey_heading.bytes
  bytes.encode_to(survey, edit file)
  file
}

// Returns none if the file is damaged, or isn't a checkpoint at all.
pub fn decode(file: [u8]) -> Job? {
  claim if result is not none { is_intact(file) }

  if not is_intact(file) { return none }

  contents = file[..file.size - checksum_size]
  if contents.strip_prefix(chase_heading) is some(body) { return :chase(try decode_chase(body)) }
  :survey(try bytes.try_decode<Survey>(try contents.strip_prefix(survey_heading)))
}

fn decode_chase(body: [u8]) -> Chase? {
  saved = try bytes.try_decode<SavedChase>(body)
  Chase {
    start: try Number.from_words(saved.start),
    limits: saved.limits,
    steps: saved.steps,
    number: try Number.from_words(saved.number),
  }
}

fn is_intact(file: [u8]) -> Bool {
  end = file.size - checksum_size
  end >= 0 and file.le32(end) == crc.crc32(0, file[..end])
}

// Whichever byte of a good checkpoint is changed, and to whatever, the result is refused.
pub proof fn a_changed_byte_is_refused(good: [u8], bad: [u8], at: Int, byte: u8) {
  require 0 <= at < good.size, byte != good[at], bad == good.with_item_at(at, byte)
  claim if decode(good) is not none { decode(bad) is none }

  end = good.size - checksum_size
  if at < end { crc.crc32_shows_change(0, good[..end], at, byte) }
}

pub proof fn a_job_reads_back(job: Job) {
  claim decode(encode(job)) == job

  match job {
    :chase(chase) => a_chase_reads_back(chase)
    :survey(survey) => a_survey_reads_back(survey)
  }
}

proof fn a_chase_reads_back(chase: Chase) {
  claim decode(encode(:chase(chase))) == Job.chase(chase)
}

proof fn a_survey_reads_back(survey: Survey) {
  claim decode(encode(:survey(survey))) == Job.survey(survey)

  // The two headings first differ here, so a survey is never read as a chase.
  prove encode_survey(survey)[16] != chase_heading.bytes[16]
}

// A chase that's saved on the way and then resumed ends just as one that's left alone.
pub proof fn a_resumed_chase_ends_the_same(
  chase: Chase,
  saved: Chase,
  resumed: Chase,
  unbroken: Chase,
) {
  require chase.leads_to(saved), chase.leads_to(unbroken), unbroken.is_over(), resumed.is_over()
  claim if decode(encode(:chase(saved))) is some(:chase(loaded)) and loaded.leads_to(resumed) {
    resumed == unbroken
  }

  a_job_reads_back(:chase(saved))
  if saved.leads_to(resumed) {
    legs_join_up(chase, saved, resumed)            // The two legs are one chase,
    a_chase_has_one_end(chase, resumed, unbroken)  // and a chase has only one end.
  }
}

// So a survey that's resumed has the same one end as if it had been left alone.
pub proof fn a_resumed_survey_is_right(saved: Survey) {
  require saved.is_right()
  claim decode(encode(:survey(saved))) is some(:survey(loaded))
    and loaded.plan == saved.plan
    and loaded.is_right()

  a_survey_reads_back(saved)
}
