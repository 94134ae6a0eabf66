# The programs in C

Run any of them from the project's top, as in `sh hosts/c/run.sh demo`. The scripts in test/ and slow/ do
that, and check_table.sh compares what a program measures with a table in the project's README.md.
example.c and demo.c are whole callers, and the demo takes only its sound from the tests. The rest are tests.

A new test includes one header:

| If its sound is | Include | A short example |
|-|-|-|
| Given in full | cases.h | echo_tests.c |
| Drawn from a seed | drawn.h | hum.c for one strike, and sessions.c for takes |

Both bring in these, where a helper goes if both kinds of test need it:

| Header | What it has |
|-|-|
| simulated_pan.h | The sounds. It shares no code with the library that they check |
| calls.h | The targets, and one wrapper for each call: `analyze` and `analyze_take`. `hear` makes either |
| checks.h | Checks of a row or a verdict. Each takes its tolerance from the test |

A *take* is always a recording for `steelpan_analyze_take`, which may have several strikes.
