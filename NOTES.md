# Notes

## Open questions
SPEC.md is a brief, so these were decided here. Each says what the service does today.

- **Is a top price for one piece, or for a whole order?** For one piece of one part. A set is left
  out if any of its parts costs too much, even if the others come in cheap.
- **May a deposit be partly applied and partly refunded?** Yes. "In full" is read as "to the last
  cent": a deposit goes toward whatever was ordered, and all that's over is refunded.
- **Who takes the money?** The restorer does, outside the service, and records it here. A pledge
  only counts toward a run once its deposit has been recorded.
- **Who says when a run starts?** The service says whether it's viable, and the restorer starts it.
  There's no deadline, since a collector can withdraw until then.
- **Does a set have to be filled together too?** No, only committed together. Each part has its own
  line, so one part of a set may be filled before another.
- **What if the maker gives up partway?** A run can be canceled, with everything refunded, until
  its first good piece arrives. After that the remaining orders wait, since the brief doesn't say
  what someone with half a set should pay.

## Rules that must always hold
1. Nobody is committed above their top price.
2. A run starts only if the committed quantity earns its price.
3. Parts ordered as a set are committed together or left out together.
4. Nobody is left out of a run that could have included them.
5. Every deposit is applied or refunded in full, and only once.
6. Good pieces go to those who pledged first, and nobody gets more than they ordered.
7. No collector sees or changes another's pledge.
