// What follows from the rules.

part of rules

pub proof fn size_grows(manifest: Manifest, few: [Int], more: [Int]) {
  require few.all(feature => more.has(feature))
  claim size(manifest, few) <= size(manifest, more)

  unfold size(manifest, few)
  unfold size(manifest, more)
  sum_le(
    range_list(0, manifest.components.size),
    at => shipped_bytes(manifest, few, at),
    at => shipped_bytes(manifest, more, at),
  )
}
