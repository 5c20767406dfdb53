# Quarantine for Related Ads

An HTTP store of advertisement bundles that traces a bad ad to its unusual files, and holds other
bundles that contain them.

## Running it

    stet build
    ADMIN_NAME=chief ADMIN_PASSWORD='a long password' tmp/main

It listens on `HOST`:`PORT` (127.0.0.1:8080), and keeps its data in `DATA` (data/). The two admin
settings create the first reviewer, who can appoint others. In another shell:

    url=http://127.0.0.1:8080
    field() { python3 -c "import json, sys; print(json.load(sys.stdin)['$1'])"; }
    enter() { curl -s $url/$1 -d name=$2 -d 'password=a long password' | field token; }
    ann=$(enter join ann); bo=$(enter join bo); chief=$(enter login chief)

    # Ann uploads an ad, and a reviewer condemns it.
    id=$(echo 'alert("You won!")' | curl -s $url/bundles --oauth2-bearer $ann \
      -F name=prize -F 'file=@-;filename=prize.js' | field id)
    curl -X PUT $url/review/bundles/$id/verdict --oauth2-bearer $chief --json '{"ruling": "condemned"}'

    # The same script comes back under another name and account, and is held.
    copy=$(echo 'alert("You won!")' | curl -s $url/bundles --oauth2-bearer $bo \
      -F name=shoes -F 'file=@-;filename=js/shoes.js' | field id)
    curl $url/review/queue --oauth2-bearer $chief
    curl $url/review/bundles/$copy --oauth2-bearer $chief

    # Reversing the verdict releases it.
    curl -X DELETE $url/review/bundles/$id/verdict --oauth2-bearer $chief
    curl $url/ads/$copy/files/js/shoes.js

## Scoring

Files are matched by their SHA-256 *digest*, so a new name hides nothing, but a changed byte does.
A file that's trusted, or isn't in any condemned bundle, weighs 0. For any other, rounding down:

    rarity = 1000 / (9 + advertisers who had the file when the bundle was condemned)
    weight = rarity * 2 / (2 + cleared bundles that have the file)

If several condemned bundles have the file, the highest rarity applies. A bundle's score is the sum
of its distinct files' weights. Its status is `condemned` or `cleared` if a reviewer has said so.
Otherwise it's `held` with a score of 50 or more, and `unreviewed` below that. So a single file holds
a bundle if up to 11 advertisers had it, and three cleared ads are enough to stop it doing so alone.

## Routes

| Who | Route | What it does |
|-|-|-|
| Anyone | `POST /join`, `POST /login` | Takes `name` and `password`, and returns an `id` and a bearer `token` |
| | `GET /ads/:id`, `GET /ads/:id/files/PATH` | Serves an ad's file list or a file. It's 404 while the ad is held or condemned |
| Advertiser | `POST /bundles` | Takes a multipart form with a `name` and files, whose file names are their paths. The same name again gets 200 with the same files, and 409 with others |
| | `GET /bundles`, `GET /bundles/:id`, `GET /bundles/:id/files/PATH` | Their own bundles and statuses, without evidence |
| | `POST /logout` | Ends the session |
| Reviewer | `GET /review/queue` | The held bundles, highest score first. `min_score=1` adds weaker matches, and `related_to=ID` keeps those that share a weighted file with that bundle |
| | `GET /review/bundles` | All bundles, newest first, or those with a `status` |
| | `GET /review/bundles/:id`, `GET /review/bundles/:id/files/PATH` | A bundle with its evidence: each file that counts, why it weighs what it does, and up to ten condemned `sources` |
| | `PUT`, `DELETE /review/bundles/:id/verdict` | Gives or reverses a verdict: a `ruling` of `condemned` or `cleared`, and an optional `reason` |
| | `GET /review/files/:digest`, `GET /review/trusted` | One file's weight, or the trusted files |
| | `PUT`, `DELETE /review/trusted/:digest` | Trusts a file, given `{}` or a `reason`, or stops trusting it |
| Admin | `PUT`, `DELETE /reviewers/:id` | Appoints or dismisses a reviewer |

Lists take a `limit` of up to 200, and `from`, which is the previous page's `next`. Files are sent as
downloads, with scripts, HTML and CSS as plain text, so that an ad can't run as part of this site.

An upload may have 200 files and 10 MiB. An advertiser may store 1 GiB, and list 100,000 files over
all their bundles. A name may have 200 bytes, a path 255 and a reason 2,000.

## What's checked

**Proved,** taking the store's word for its tables and indexes:
- A trusted file adds nothing to a bundle's score, and nor does one that no standing condemnation
  lists. So a held bundle always has an untrusted file that a condemnation lists.
- A bundle is held exactly when it has no verdict and the standing decisions score it 50 or more.
  Reversing a verdict removes that decision and no other.
- A rarer file never weighs less, and more clearances never add weight. A bundle scores at least as
  much as its heaviest file, however it's padded. Counting advertisers and clearances is only tested.
- The lookup behind `/ads` finds exactly the bundles that are neither held nor condemned.

**Checked before every change is saved:** only reviewers make decisions, a verdict lists exactly its
bundle's files, a bundle's files are stored under their digests, and bundles and files never change.

**Only tested:** the exact scores, the evidence and the queue (against a plain model), that later
uploads release nothing, who may use each route, that identical files are stored once, and what
survives races, crashes and a failing disk.
