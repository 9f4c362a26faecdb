# Notes

## Open questions
- **What is a "direct helper"?** Taken as any function, class, constant or import of the project that a tagged definition names. Where Python leaves that in doubt, every candidate counts, since a needless review does less harm than a missed one.
- **How much evidence is enough?** A requirement with no children needs tagged code and a tagged test. A parent needs no tags, but does need a review of its own.

## Rules that must always hold
1. Changing a requirement's wording always reopens its review.
2. Changing a tagged function or test, or one of its direct helpers, always reopens the review.
3. Reformatting code never reopens a review.
4. A parent is complete only when all its children are.
5. A tag that names an unknown requirement is always reported.
6. A review is closed only by someone approving it, and no approval is lost.
