# relayout

Infers records, arrays and pointer fields from a game's loads and stores, and uses them to convert
its data to the opposite byte order.
