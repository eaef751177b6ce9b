# One trailer docks, loads and leaves, and nothing goes wrong.
arrive
expect lamp on within 1s
finish
expect signal go within 1s
leave
