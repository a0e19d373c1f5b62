// Reads a branch file from a stream, a batch of lines at a time.
import cores
import io
import ./branch { Branch }
import ./words { Draft }

pub const batch_size = 48 * 1024

// Gives out a file in batches of whole lines, until its allowance of them is used up.
type Batches {
  reader: io.Reader,
  allowance: Int = 1,
  has_ended: Bool = false,
  ends_inside_a_line: Bool = false,
}

fn Batches.next(edit self) -> List<u8>? {
  if @has_ended or @allowance == 0 { return none }
  @allowance -= 1
  var wanted = batch_size
  while @reader.fill(wanted) >= wanted {
    if @reader.buffered()[..wanted].find_last('\n') is some(last) {
      batch = @reader.buffered()[..last + 1].list()
      @reader.skip(last + 1)
      return batch
    }

    wanted *= 2
  }

  @has_ended = true
  rest = @reader.buffered().list()
  @ends_inside_a_line = rest.last() is some(byte) and byte != '\n'
  rest
}

pub data Input { office: Branch, ends_inside_a_line: Bool }

// Splits the batches on all cores. New words are numbered between spells of that, which grow longer
// once few of the words are new.
pub fn read_branch(take reader: io.Reader) -> Input {
  var batches = Batches { reader }
  var splitter = branch.new_splitter()
  splitter.begin(batches.next() else [])
  var allowance = 4
  while not batches.has_ended {
    batches.allowance = allowance
    (drafts, rest) = cores.fold_stream(
      batches,
      Batches.next,
      :in_order,
      List<Draft>(),
      batch => splitter.draft(batch),
      (edit drafts, take draft) => drafts.push(draft),
    )

    batches = rest
    allowance = if drafts.last()?.has_many_new_words() == true { 4 } else { allowance * 16 }
    for draft in take drafts { splitter.add(draft) }
  }

  Input { office: branch.from_words(splitter), ends_inside_a_line: batches.ends_inside_a_line }
}
