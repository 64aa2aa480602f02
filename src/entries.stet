// An entry as its compiler wrote it, with the tildes expanded.
import ./outlines { Outline }

pub data Entry { name: Text, outline: Outline }
