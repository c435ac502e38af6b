# Notes

## Open questions about the spec
- **Can an actual reading be wrong?** The spec doesn't say, so actual readings are trusted. A misread, or a swap that isn't in the file, is flagged only where it makes the use implausible. The periods on either side of a flagged one are still worked out, so a reviewer should look at them too.
- **Should use that rests on an estimate alone be billed?** Before a meter's first actual reading and after its last, the command gives an amount and calls it provisional. Whether to bill it is left to billing.

## Rules that must always hold
1. Nobody is billed for a turn of the dials because an estimate ran too high.
2. The use between two actual readings adds up to the same total, whatever estimates lie between them.
3. An amount is given only when exactly one explanation fits. If none does, or several do, the period is flagged and has no amount.
4. No period's use is negative, and the total between two readings is never more than the daily maximum allows.
5. When a meter is replaced, the customer pays for what the old and the new meter counted, and never for the jump between them.
6. No reading is dropped silently. Each is the end of a period or the start of the first, or else the file is refused with the line at fault.
