// Which senses each translation leads back to.
import ./helpers { reverse_of }

test "a translation leads to each sense that marks it, once, with that sense's labels" {
  glossary = [
    `knot: le {nœud}`,
    `bow^2: {nœud}, or { nœud }`,
    `bow^1 [nautical]`,
    `  1 [old] {Proue}, {étrave}`,
    `    1.1 {nageur}`,
    `  2 {nœud}`,
  ]
  expect reverse_of(glossary) == [
    "étrave → bow¹ (sense 1) [nautical, old]",
    "nageur → bow¹ (sense 1.1) [nautical, old]",
    "nœud → bow¹ (sense 2) [nautical]; bow²; knot",
    "Proue → bow¹ (sense 1) [nautical, old]",
  ]
}

test "a translation can have a tilde, and a derived form's leads to that form" {
  expect reverse_of([`navigat|e: {naviguer}`, `  + ~ion: {~}`])
    == ["navigation → navigation", "naviguer → navigate"]
}

test "a reference doesn't borrow its target's translations" {
  expect reverse_of([`stern: {poupe}`, `aft: see <stern>`]) == ["poupe → stern"]
}

test "translations that differ by an accent or by case stay apart" {
  expect reverse_of([`a: {côte} {cote}`, "b: \{co\u{302}te} \{Cote}"])
    == ["Cote → b", "cote → a", "côte → a; b"]
}
