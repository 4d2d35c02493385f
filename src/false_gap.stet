// Looks for the sign for lost pages, ⟨***⟩, in a copy's own wording.
import ./clusters { Piece }
import ./collator { Collator }
import ./tokens

// Whether the cluster that was just added completes the sign in any copy. Signs close up, so it may
// have begun in an earlier cluster. `typed` is the cluster's markup.
//
// The two tests for ⟩ only save time, since looking back for each copy at each cluster is slow.
pub fn is_completed_by(pieces: [Piece], typed: Str, collating: Collator) -> Bool {
  // The sign's last character has to be in this cluster, or an earlier one would have completed it.
  if not typed.contains("⟩") { return false }
  for manuscript, absence in collating.absences() {
    if absence is not none { continue }
    text = clusters.text_of(pieces, manuscript) else continue

    // That ⟩ follows an asterisk, either in the copy's text here or at the end of what's before it.
    if not (text.contains("*⟩") or text.starts_with("⟩")) { continue }

    // No text has more tokens than bytes.
    ending = collating.last_tokens(manuscript, tokens.gap.text.size + text.size)
    if tokens.join(ending).contains(tokens.gap.text) { return true }
  }

  false
}
