import ./helpers { design_of, marks_of }

expect design_of("X#. o.#").printed().rows == [marks_of("#??"), marks_of(".??")]
expect design_of("X#. o.#").count_givens() == 2
expect design_of("X#. o.#").flipped(Cell { x: 0, y: 0 }) == design_of("o#. o.#")
expect design_of("X#. .#o").shifted(1, 0) == design_of(".X# o.#")
expect design_of("X#. .#o ...").shifted(0, -1) == design_of(".#o ... X#.")
expect design_of("Xo ##").resized(4, 3) == design_of(".Xo. .##. ....")
expect design_of("X.#X o#.o").resized(2, 2) == design_of(".# #.")
