# Notes

## Open questions
None.

## Rules that must always hold
1. A file that's marked as trusted never counts against my bundle.
2. My bundle is held only for files that it shares with a condemned bundle, never with one that's
   merely held.
3. Reversing a verdict releases exactly the bundles that the remaining evidence wouldn't hold.
4. A held or condemned ad is never served, and nothing that an advertiser does can release it. Nobody
   gives, changes or reverses a verdict on their own bundle, not even an admin. A reviewer may still
   judge others' bundles and trust any file, even if that releases their own.
5. A rarer file never weighs less, and one that's in more cleared ads never weighs more.
   Condemning a bundle never lowers a file's weight, and clearing one never raises it.
6. Only reviewers give verdicts, trust files and see evidence. Other advertisers see nothing of mine
   but the ads that are served.
7. What I uploaded comes back byte for byte, even after a crash, and identical files are stored once.
8. However many of one advertiser's bundles are cleared, they discount a file no more than one would.
9. The advertisers who stand condemned with a file count as one between them.

## Other rules
- Bundles and accounts can't be edited or deleted, since any bundle may be needed as evidence.
- An upload is refused if a link couldn't reach one of its paths. So a path is UTF-8 with no
  backslash, control character or U+FFFD, and no part that's empty, `.` or `..`. Only its last part
  may have a semicolon, and not one that sets off a `.` or a `..`.
- An unreviewed ad runs unless it's held.
- New evidence doesn't reopen a cleared bundle.
- A dismissed reviewer's decisions stand. So does a verdict that an earlier release let someone give
  on their own bundle, until another reviewer changes it.
- Repeating a ruling replaces its reason and reviewer, but keeps its counts of advertisers. Reversing
  it and giving it again counts them afresh. Only the standing verdict is kept.
- A bundle whose verdict is reversed is scored like any other, so it may be held. Reversing when
  there's no verdict changes nothing, and succeeds unless the bundle is one's own.
- A file can be trusted before anyone has uploaded it.
- A download that began before a hold runs to its end.
- A decision can reorder the queue, so a bundle may repeat or be skipped between its pages.
