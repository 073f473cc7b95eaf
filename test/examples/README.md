# Worked examples
Each `.out` file says what it shows, gives a command, and then has exactly what that prints. The command runs as shown from the top of the project, after `stet build`. `stet test` runs them all.

| Folder | Its rules |
|-|-|
| settlements | Who earns a fee, and what a settlement prints |
| floors | How far a collector is topped up, and who pays |
| old_routes | How an old route is measured |
| returns | Which handovers undo an earlier one |
| stages | When a redraw is over, and a new one of its name begins |
| joint_redraws | Which redraws count as one, and their names |
| slips | What's on a slip |

To add one, put its book in the rule's folder as NAME.json, and write NAME.out beside it. Work out the amounts from the rule, and don't just paste what the program prints. No code has to change.

    # What it shows, in a sentence.
    $ tmp/main test/examples/floors/NAME.json --on 2026-04-30
    Settlement to the end of 2026-04-30, in rupees
    …

An example that needs only a line or two of the answer is a test of the module that has the rule, such as src/compensation.tests.
