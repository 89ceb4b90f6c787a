// A site's test results, and the rule that picks a die's final bin from them.

pub type Site = Int where it >= 0, "can't be negative"
pub type Touchdown = Int where it >= 0, "can't be negative"
pub type BinNumber = Int where it >= 0, "can't be negative"

// An ID names a folder, and needs no quotes in a report, where `all` stands for the whole lot.
pub type WaferId = Text
  where is_wafer_id(it), "has to be 1 to 32 ASCII letters, digits, - or _, other than all and end"

fn is_wafer_id(text: Str) -> Bool {
  1 <= text.size <= 32
    and text.bytes.all(byte => byte is 'a'..='z' | 'A'..='Z' | '0'..='9' | '-' | '_')
    and text != "all"
    and text != "end"
}

// Where a die is on the wafer.
pub data Position { x: Int, y: Int }

// A contact failure says nothing about the die, so any other result overrides it. A hard fail
// overrides a pass, because shipping a bad die costs more than scrapping a good one.
pub table Kind | weight: Int {
  contact      | 0
  pass         | 1
  hard_fail    | 2
}

pub data Bin { number: BinNumber, kind: Kind }

// One test of one die. `line` is its line in the site's stream, without any other wafer's rows.
pub data Result { site: Site, touchdown: Touchdown, line: Int, position: Position, bin: Bin }

// Orders results by when they were measured. The fields after the touchdown only break ties, so
// that the order of arrival never has to.
pub fn Result.order(self) -> (Int, Int, Int, Int) { (@touchdown, @site, @line, @bin.number) }

// Whether a die that has both results should get its bin from this one.
pub fn Result.outranks(self, other: Result) -> Bool {
  if @bin.kind != other.bin.kind { return @bin.kind.weight > other.bin.kind.weight }

  match @bin.kind {
    :contact => @order() > other.order()
    :pass | :hard_fail => @order() < other.order()
  }
}

// Returns the result that gives a die its bin, once `new` has been reported for it too.
pub fn pick(kept: Result?, new: Result) -> Result {
  // The bin is one that was really reported.
  claim result == new or kept == result

  // A later retest replaces a contact failure, but never a hard fail.
  claim if kept is some(first) and first.touchdown < new.touchdown {
    (if first.bin.kind is :contact { result == new })
      and (if first.bin.kind is :hard_fail { result == first })
  }

  if kept is some(first) and not new.outranks(first) { first } else { new }
}
