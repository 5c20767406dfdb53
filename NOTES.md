# Notes

## Rules that must always hold
1. A file that's marked as trusted never counts against my bundle.
2. My bundle is held only for files that it shares with a condemned bundle, never with one that's
   merely held.
3. Reversing a verdict releases exactly the bundles that the remaining evidence wouldn't hold.
4. A held or condemned ad is never served, and nothing that an advertiser does can release it. Nobody
   gives, changes or reverses a verdict on their own bundle, not even an admin. A reviewer may still
   judge others' bundles and trust any file, even if that releases their own.
5. Of two files that are both blamed or both not, the rarer never weighs less, and the one that's in
   more cleared ads never weighs more. Condemning a bundle never lowers a file's weight, unless it
   changes a standing condemnation's blame, and clearing one never raises it.
6. Only reviewers give verdicts, trust files and see evidence. Other advertisers see nothing of mine
   but the ads that are served.
7. What I upload comes back byte for byte, even after a crash, and even if a stored copy was damaged
   before I sent it. Identical files are stored once.
8. However many of one advertiser's bundles are cleared, they discount a file no more than one would.
9. The advertisers who stand condemned with a file count as one between them. A condemnation that
   blames only other files isn't one with that file.
10. A condemnation that blames some files never counts against a bundle that has none of them.
11. A bundle with no verdict is held whenever it has a blamed file that isn't trusted.
12. A preview changes nothing, and tells exactly what that verdict or reversal would do if it came next.
13. Condemning a file's copies condemns only bundles that were held and have that file.
14. Condemning a file's copies changes no bundle's score, and no ad starts or stops being served.
15. One call's verdicts are saved all together or not at all, even in a crash.
16. Condemning a file's copies passes over the caller's own, and `remaining` doesn't count them.
17. Condemning a bundle never stops a file being blamed, unless the reviewer says `replace`.
18. Only a later admin can take away an admin's role, and a restart doesn't give it back.
19. With the open files that README.md asks for, uploads never stop downloads or verdicts.

## Other rules
- Bundles and accounts can't be edited or deleted, since any bundle may be needed as evidence.
- An upload is refused if a link couldn't reach one of its paths. So a path is UTF-8 with no
  backslash, control character or U+FFFD, and no part that's empty, `.` or `..`. Only its last part
  may have a semicolon, and not one that sets off a `.` or a `..`.
- A stored copy that an upload can't read back, for whatever reason, counts as damaged. An upload that's
  refused mends nothing, and one that would mend a file may be refused for the sender's quota. A mended
  file has a new ETag.
- An unreviewed ad runs unless it's held.
- New evidence doesn't reopen a cleared bundle.
- A dismissed reviewer or admin is an advertiser, with the same password and sessions. Their decisions
  and appointments stand. So does a verdict that an earlier release let someone give on their own
  bundle, until another reviewer changes it.
- A repeated ruling that's accepted replaces the reason, reviewer and blame, but keeps the counts of
  advertisers, for all of the bundle's files. Reversing it and giving it again counts them afresh. Only
  the standing verdict is kept.
- Condemning a cleared bundle ends its clearance of all its files, even those that aren't blamed. So
  other condemnations may then weigh more, just as if the clearance were reversed.
- A `blame` of `null` is the same as none.
- A verdict or a preview gets 400 for a body that can't be read, then 404 or 403 for its bundle, and
  only then 400 for a `blame` that's empty, isn't that bundle's or goes with the wrong ruling. The 409
  for dropping blame comes last, and applies even if that file is trusted or another verdict blames it.
- A file's blaming `sources`, and then its others, go by the lowest saved count and then by age.
- A bundle whose verdict is reversed is scored like any other, so it may be held. Reversing when
  there's no verdict changes nothing, and succeeds unless the bundle is one's own.
- On a full disk, a large call to condemn copies gets 507. It stops no ad, so it isn't given the room
  that's kept for verdicts that do.
- An upload that would have to wait gets 503 at once if the line is full, or if its advertiser has half
  of the places. With 1,024 open files there are about 30, and with 20,000 up to 256.
- A file can be trusted before anyone has uploaded it.
- A download that began before a hold runs to its end.
- An empty `file=` is a malformed digest, so that a slip can't list every bundle as having a file.
- A decision can reorder the queue, so a bundle may repeat or be skipped between its pages.
