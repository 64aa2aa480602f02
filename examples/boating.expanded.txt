anchor [nautical]
  1 [nautical, noun] a heavy hook that holds a boat in place: ancre
    Phrases: weigh anchor; anchor light
    1.1 [nautical, noun, dated] the anchor is aweigh, it has left the bottom: l'ancre est dérapée
    1.2 [nautical, noun] sea anchor, a drag that keeps the bow¹ (sense 1) to the waves: ancre flottante
      → bow¹ (sense 1) [nautical]: the front of a boat: proue, avant; the opposite of stern
  2 [nautical, verb] to lie to an anchor: mouiller; compare moor (sense 1)
    → moor (sense 1) [nautical]: to make a boat fast: amarrer
  Derived forms: anchorage

anchorage [nautical]
  a place to lie in shelter: mouillage
  Derived from: anchor

anchor light [nautical, noun]
  a white lamp shown at night: feu de mouillage
  Phrase of: anchor (sense 1)

bow¹ [nautical]
  1 [nautical] the front of a boat: proue, avant; the opposite of stern
    → stern [nautical]: the back of a boat: poupe, arrière
  2 [nautical, rowing] the rower nearest the bow¹ (sense 1): brigadier
    → bow¹ (sense 1) [nautical]: the front of a boat: proue, avant; the opposite of stern
  Derived forms: bowline

bow²
  a knot (sense 1) with two loops: nœud, rosette
    → knot (sense 1) [ropework]: a fastening tied in a line: nœud

bowline [nautical]
  a knot (sense 1) that makes a fixed loop: nœud de chaise
    → knot (sense 1) [ropework]: a fastening tied in a line: nœud
  Derived from: bow¹

heave [nautical, verb]
  to haul: haler
  Phrases: heave to

heave to [nautical, verb]
  1 [nautical, verb] to stop by heaving the bow¹ (sense 1) into the wind: mettre en panne
    → bow¹ (sense 1) [nautical]: the front of a boat: proue, avant; the opposite of stern
  2 [nautical, verb, storm] to ride out a gale, as in heave to (sense 1): capeyer
    → heave to (sense 1) [nautical, verb]: to stop by heaving the bow¹ (sense 1) into the wind: mettre en panne
  Phrase of: heave

knot
  1 [ropework] a fastening tied in a line: nœud
  2 [navigation] one nautical mile an hour: nœud

light [nautical]
  a lamp: feu
  See also: anchor light; stern light

mainsheet [nautical, noun]
  the sheet (sense 1) of the mainsail: grande écoute
    → sheet (sense 1) [nautical, noun]: a rope that trims a sail: écoute
  Phrase of: sheet (sense 1)

moor [nautical]
  1 [nautical] to make a boat fast: amarrer
  Derived forms: mooring

mooring [nautical]
  1 [nautical] a place to keep a boat: mouillage
    Phrases: mooring buoy
  2 [nautical, usually moorings] the lines that hold it there: amarres
  Derived from: moor

mooring buoy [nautical]
  the float that marks a mooring: coffre
  Phrase of: mooring (sense 1)

navigate
  1 to navigate by the stars: naviguer
  2 [formal] to navigate a strait, to pass through it: franchir
  Derived forms: navigation, navigator

navigation
  celestial navigation: navigation astronomique
  Derived from: navigate

navigator
  navigateur, navigatrice
  Derived from: navigate

sheet [nautical]
  1 [nautical, noun] a rope that trims a sail: écoute
    Phrases: mainsheet; sheet home
  2 [nautical, dated] a sail
  Phrases: three sheets to the wind

sheet home [nautical, verb]
  to haul a sheet tight: border
  Phrase of: sheet (sense 1)

stern [nautical]
  the back of a boat: poupe, arrière
  Phrases: stern light

stern light [nautical]
  a white lamp that shows aft: feu de poupe
  Phrase of: stern

three sheets to the wind [informal]
  ivre
  Phrase of: sheet

weigh anchor [nautical, verb]
  to haul up the anchor (sense 1): lever l'ancre
    → anchor (sense 1) [nautical, noun]: a heavy hook that holds a boat in place: ancre
  Phrase of: anchor (sense 1)

Reverse word list
-----------------
amarrer → moor (sense 1) [nautical]
amarres → mooring (sense 2) [nautical, usually moorings]
ancre → anchor (sense 1) [nautical, noun]
ancre flottante → anchor (sense 1.2) [nautical, noun]
arrière → stern [nautical]
avant → bow¹ (sense 1) [nautical]
border → sheet home [nautical, verb]
brigadier → bow¹ (sense 2) [nautical, rowing]
capeyer → heave to (sense 2) [nautical, verb, storm]
coffre → mooring buoy [nautical]
dérapée → anchor (sense 1.1) [nautical, noun, dated]
écoute → sheet (sense 1) [nautical, noun]
feu → light [nautical]
feu de mouillage → anchor light [nautical, noun]
feu de poupe → stern light [nautical]
franchir → navigate (sense 2) [formal]
grande écoute → mainsheet [nautical, noun]
haler → heave [nautical, verb]
ivre → three sheets to the wind [informal]
lever l'ancre → weigh anchor [nautical, verb]
mettre en panne → heave to (sense 1) [nautical, verb]
mouillage → anchorage [nautical]; mooring (sense 1) [nautical]
mouiller → anchor (sense 2) [nautical, verb]
navigateur → navigator
navigation → navigation
navigatrice → navigator
naviguer → navigate (sense 1)
nœud → bow²; knot (sense 1) [ropework]; knot (sense 2) [navigation]
nœud de chaise → bowline [nautical]
poupe → stern [nautical]
proue → bow¹ (sense 1) [nautical]
rosette → bow²
