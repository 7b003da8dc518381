# C programs that call the library
| Where | What it's for |
|-|-|
| dump.c and warm_up.h | Copy these into your own project. Each needs only the library's header. |
| tests/ | Each of these exits with an error if the library is wrong. The scripts in the project's test/ and slow/ run them. |
| timing/ | These only print times, so they're run by hand. bench.c times single lines, and soak.c times whole frames. |
| support/ | This is what the programs in tests/ and timing/ share. |
