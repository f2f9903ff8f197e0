# Notes

## Open questions
- **Which console do the students use?** SPEC.md doesn't name it, and none was at hand. The pictures follow the common style of Macsyma and REDUCE, and the prompt and other habits are options.
- **What counts as two readings?** Here it's two different trees, even if their values are equal. Stacked bars of one length are the usual cause.

## Rules that must always hold
1. A formula is marked verified only if the console redrew the same picture from it.
2. Parentheses preserve the drawn grouping.
3. Long integers keep every digit.
4. A picture with two possible readings is kept as drawn and flagged.
5. An answer that wraps is asked for again in a wider window, and a piece of one is never passed off as the whole.
6. I never get one problem's answer under another problem.
