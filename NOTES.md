# Notes

## Open question
**May an upload always replace the stored copy of each of its files, without reading it?** That's the
smallest change I found that would do without `server/blobs`. Until you decide, src/mending.stet keeps
its one call to `blobs.read`, and every answer is as it was.

An upload replaces a damaged copy and leaves a whole one alone, so it has to read the copy first. No
documented call does that: server/attachments only sends a file to a client, and nothing says which file
in DATA/blobs is whose. Replacing every copy would keep rule 7 and remove src/mending.stet, but:
- A file's ETag would change whenever anyone uploaded the same bytes, so a download that's resumed would
  start again. Someone who watched the ETag could tell when a held copy arrived, which loosens rule 6.
- A file would count against the quota of whoever uploaded it last, and not first. An advertiser at their
  quota would get 403 for a file that someone else has stored, where they now get 201.

Replacing only the copies that a download has failed on would avoid both, but break rule 7: an upload
could be accepted and lost, if nobody had met the damage yet.

## Rules that must always hold
1. A file that's marked as trusted never counts against my bundle.
2. My bundle is held only for files that it shares with a condemned bundle, never with one that's
   merely held. A condemnation that has blame is evidence about only the files that it blames. If it takes
   a clearance's place, other condemnations may still weigh more, just as if that had been reversed.
3. Reversing a verdict releases exactly the bundles that the remaining evidence wouldn't hold.
4. A held or condemned ad is never served, and nothing that an advertiser does can release it. Nobody
   gives, changes or reverses a verdict on their own bundle, not even an admin. A reviewer may still
   judge others' bundles and trust any file, even if that releases their own.
5. Of two files that are both blamed or both not, the rarer never weighs less, and the one that's in
   more cleared ads never weighs more. Condemning a bundle never lowers a file's weight, unless it
   changes a standing condemnation's blame, and clearing one never raises it.
6. Only reviewers give verdicts, trust files and see evidence. Other advertisers see nothing of mine
   but the ads that are served.
7. What I upload comes back byte for byte, even after a crash, and even if a stored copy was damaged
   before I sent it. Identical files are stored once.
8. However many of one advertiser's bundles are cleared, they discount a file no more than one would.
   The advertisers whose condemnations cover a file count as one between them.
9. A bundle with no verdict is held whenever it has a blamed file that isn't trusted.
10. A preview changes nothing, and tells exactly what that verdict or reversal would do if it came next.
11. Condemning a file's copies condemns only bundles that were held, have that file and aren't the
    caller's own. `remaining` doesn't count the caller's own either.
12. Condemning a file's copies changes no bundle's score, and no ad starts or stops being served.
13. One call's verdicts are saved all together or not at all, even in a crash.
14. Condemning a bundle never stops a file being blamed, unless the reviewer says `replace`.
15. Only a later admin can take away an admin's role, and a restart doesn't give it back.
16. With the open files that README.md asks for, uploads never stop downloads or verdicts.

## Other rules
- Bundles and accounts can't be edited or deleted, since any bundle may be needed as evidence.
- An upload is refused if a link couldn't reach one of its paths. So a path is UTF-8 with no
  backslash, control character or U+FFFD, and no part that's empty, `.` or `..`. Only its last part
  may have a semicolon, and not one that sets off a `.` or a `..`.
- A stored copy that an upload can't read back, for whatever reason, counts as damaged. An upload that's
  refused mends nothing, and one that would mend a file may be refused for the sender's quota. A mended
  file has a new ETag.
- The line of waiting uploads has about 30 places with 1,024 open files, and up to 256 with 20,000. One
  advertiser may have half of them. An upload that finds no place gets its 503 at once.
- A download that began before a hold runs to its end.
- A repeated ruling replaces the reason, reviewer and blame, and the earlier ones aren't kept. It keeps
  the counts of advertisers for all of the bundle's files, even those that it doesn't blame.
- A `blame` of `null` is the same as none.
- A verdict or a preview gets 400 for a body that can't be read, then 404 or 403 for its bundle, and
  only then 400 for a `blame` that's empty, isn't that bundle's or goes with the wrong ruling. The 409
  for dropping blame comes last, and applies even if that file is trusted or another verdict blames it.
- Reversing when there's no verdict succeeds, unless the bundle is one's own.
- A file can be trusted before anyone has uploaded it.
- On a full disk, a large call to condemn copies gets 507. It stops no ad, so it isn't given the room
  that's kept for verdicts that do.
- A file's blaming `sources`, and then its others, go by the lowest saved count and then by age.
- An empty `file=` is a malformed digest, so that a slip can't list every bundle as having a file.
- A decision can reorder the queue, so a bundle may repeat or be skipped between its pages.
