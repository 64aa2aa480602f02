anchor [nautical]
  1 [nautical, noun] a heavy hook that holds a boat in place: ancre
    1.1 [nautical, noun, dated] the anchor is aweigh, it has left the bottom: l'ancre est dérapée
    1.2 [nautical, noun] sea anchor, a drag that keeps the bow¹ (sense 1) to the waves: ancre flottante
      → bow¹ (sense 1) [nautical]: the front of a boat: proue, avant; the opposite of stern
  2 [nautical, verb] to lie to an anchor: mouiller; compare moor (sense 1)
    → moor (sense 1) [nautical]: to make a boat fast: amarrer
  Derived forms: anchorage

anchorage [nautical]
  a place to lie in shelter: mouillage
  Derived from: anchor

bow¹ [nautical]
  1 [nautical] the front of a boat: proue, avant; the opposite of stern
    → stern [nautical]: the back of a boat: poupe, arrière
  2 [nautical, rowing] the rower nearest the bow¹ (sense 1): brigadier
    → bow¹ (sense 1) [nautical]: the front of a boat: proue, avant; the opposite of stern
  Derived forms: bowline

bow²
  a knot (sense 1) with two loops: nœud, rosette
    → knot (sense 1) [ropework]: a fastening tied in a line: nœud

bowline [nautical]
  a knot (sense 1) that makes a fixed loop: nœud de chaise
    → knot (sense 1) [ropework]: a fastening tied in a line: nœud
  Derived from: bow¹

knot
  1 [ropework] a fastening tied in a line: nœud
  2 [navigation] one nautical mile an hour: nœud

moor [nautical]
  1 [nautical] to make a boat fast: amarrer
  Derived forms: mooring

mooring [nautical]
  1 [nautical] a place to keep a boat: mouillage
  2 [nautical, usually moorings] the lines that hold it there: amarres
  Derived from: moor

navigate
  1 to navigate by the stars: naviguer
  2 [formal] to navigate a strait, to pass through it: franchir
  Derived forms: navigation, navigator

navigation
  celestial navigation: navigation astronomique
  Derived from: navigate

navigator
  navigateur, navigatrice
  Derived from: navigate

stern [nautical]
  the back of a boat: poupe, arrière

Reverse word list
-----------------
amarrer → moor (sense 1) [nautical]
amarres → mooring (sense 2) [nautical, usually moorings]
ancre → anchor (sense 1) [nautical, noun]
ancre flottante → anchor (sense 1.2) [nautical, noun]
arrière → stern [nautical]
avant → bow¹ (sense 1) [nautical]
brigadier → bow¹ (sense 2) [nautical, rowing]
dérapée → anchor (sense 1.1) [nautical, noun, dated]
franchir → navigate (sense 2) [formal]
mouillage → anchorage [nautical]; mooring (sense 1) [nautical]
mouiller → anchor (sense 2) [nautical, verb]
navigateur → navigator
navigation → navigation
navigatrice → navigator
naviguer → navigate (sense 1)
nœud → bow²; knot (sense 1) [ropework]; knot (sense 2) [navigation]
nœud de chaise → bowline [nautical]
poupe → stern [nautical]
proue → bow¹ (sense 1) [nautical]
rosette → bow²
