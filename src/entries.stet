// An entry as its compiler wrote it, with the tildes expanded.
import ./names { Name }
import ./outlines { Outline }

pub data Entry { line: Int, name: Name, outline: Outline }
