import ./examples { small_puzzle }

// The small job's first box is 4. Box 0 jams the crane at once, and box 3 a turn later.
fn inked(box: Int) -> Sheet {
  var sheet = blank()
  sheet.write_in_ink(box, 0)
  sheet
}

fn chalked(box: Int) -> Sheet {
  var sheet = blank()
  sheet.write_in_chalk(box, 0)
  sheet
}

fn blank() -> Sheet { Sheet(small_puzzle().clues.labels) }

fn counted(before: Sheet, after: Sheet, cause: Cause) -> List<Str> {
  change = Change.of(small_puzzle(), before, after, cause)
  counts = [("jam", change.is_jam), ("hint", change.is_hint), ("dry run", change.is_dry_run)]
  counts.filter(((_, is_counted)) => is_counted).map(((name, _)) => name)
}

test counted {
  blank(), inked(4), :by_hand                  => []
  blank(), inked(0), :by_hand                  => ["jam"]
  blank(), inked(3), :by_hand                  => ["jam"]
  inked(0), inked(3), :by_hand                 => []
  blank(), inked(0), :undo_or_redo             => []
  blank(), chalked(0), :by_hand                => ["dry run"]
  chalked(0), chalked(4), :by_hand             => []
  chalked(0), inked(0), :by_hand               => ["jam"]
  blank(), chalked(0), :undo_or_redo           => []
  inked(0), blank(), :hint(Hint.rub_out(0, 0)) => ["hint"]
}
