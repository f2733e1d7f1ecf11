// What a form edits, with how often that has changed.
import calls { Edit }

// An Edit is refused unless what's saved is what its form began with. The count tells a value that
// was changed back from one that never changed, so a late save can't bring back a mistake.
pub data Counted<T> { content: T, changes: Int }

// What a form sent, or none unless it began with this content and this count.
pub spec fn sent<T: Owned + Copy + Equal>(
  change: Edit<Counted<T>>,
  content: T,
  changes: Int,
) -> T? {
  some(change.over(Counted { content, changes }).content) catch _ { none }
}
