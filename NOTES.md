# Notes

## Open questions about the spec
- **What is a pair?** Here it's two variants that a server has together. An explanation may point to either side, so "the healthy servers have both" covers an outage with two separate causes.
- **What does separating well mean?** Here it's the share of all (failing, healthy) pairs of servers that an explanation tells apart correctly, less the share that it gets backward. So three failing servers weigh as much as three hundred healthy ones.
- **Who is the commander, and who is a responder?** Here anyone who can reach the service may make an account. Whoever opens an incident commands it, and chooses its responders.
- **Is a file that two incidents share stored once?** Here it's stored once in each, so that neither can learn anything about the other.

## What must always hold
1. A file that's missing from a finished upload counts as a variant. One that's missing from an unfinished upload is unknown, and is never evidence for or against anything.
2. An explanation's counts are exact, and it names every server that contradicts it.
3. A better explanation is never ranked below a worse one, or left out without a word.
4. I download exactly the bytes that were uploaded, ignored lines included.
5. Only the commander decides which lines are ignored, and two files are one variant only if all their other lines are the same.
6. A repeated file is stored once, and a file that was accepted stays until someone replaces or deletes it.
7. Only an incident's responders can see or change what's in it.
