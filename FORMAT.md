# The stowage file

Numbers are unsigned and big-endian, and weights are in kilograms. There's no padding.

| Part | Fields, in order |
|-|-|
| file | the four bytes `STOW`, u8 version (1 or 2), the calls (only in version 2), u16 count of bays, the bays, u32 checksum |
| calls | u8 count of calls (from 1), and the port of each, in the order in which they're made |
| bay | u16 number, u8 count of covers, the covers, u16 count of stacks, the stacks |
| cover | u8 number (from 1), u32 weight limit |
| stack | u8 row, u8 level (0 hold, 1 deck), u8 cover (0 for none), u8 tiers (from 1), u32 weight limit, u16 count of containers, the containers |
| container | u8 span (0 fore, 1 aft, 2 both), u8 tier (from 1), u32 weight (from 1), u8 size of the id, the id, the discharge (only in version 2) |
| discharge | u8 size of the port (5, or 0 for none), the port |

- The checksum is the CRC-32 of all the bytes before it, as in zip and PNG.
- A plan that has calls is of version 2. One that has none is of version 1, and names no port.
- A port is five capital letters or digits, in ASCII. It may repeat in the calls, and a container's
  port is among them.
- A bay's number is 2, 6, 10 and so on.
- A container whose span is both is long, and is listed once.
- An id is 1 to 11 capital letters and digits, in ASCII.
- A hold stack names the cover that it lies below, and a deck stack the one that it stands on. The
  two stacks of a row name the same cover. Only a deck stack with no hold below it may have none.
- The ship has at least one stack, though it may have no containers.
- No bay, cover, stack or container id is listed twice.

Apart from the calls, records are read in any order. They're written in ascending order of bay, cover
number, row, level, tier and span, so the same plan always gives the same bytes. A bay with no covers
and no stacks isn't written.
