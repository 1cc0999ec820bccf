#!/bin/sh
# Takes the built program, $PROGRAM, through an archive's life on real files.
set -eu

# Runs a command of shelve's, saves what it prints in the files out and err, and checks its exit code.
shelve() {
  expected_code=$1
  shift
  code=0
  "$PROGRAM" fast slow "$@" > out 2> err || code=$?
  [ "$code" = "$expected_code" ] || { echo "$*: exit code $code: $(cat out err)"; exit 1; }
}

expect_text() {
  grep -qF -- "$2" "$1" || { echo "expected '$2' in $1, but got: $(cat "$1")"; exit 1; }
}

mkdir fast slow
shelve 0 init --high 0 --low 0
shelve 2 init
expect_text err 'already an archive'

mkdir fast/news
head -c 3000000 /dev/urandom > original
cp original fast/news/1.mxf
cp original fast/news/today.mxf
chmod 640 fast/news/1.mxf
touch -d '2020-01-02 03:04:05.678' fast/news/1.mxf

# This one is as old, but an editor watches it. A disk that's mounted noatime has to be told so.
cp original fast/news/watched.mxf
touch -d 2020-01-01 fast/news/watched.mxf
cmp original fast/news/watched.mxf
stat -c %x fast/news/watched.mxf | grep -qv ^2020 || touch -a fast/news/watched.mxf

# A file that's open for writing stays, however old it looks.
exec 7>> fast/news/1.mxf
shelve 3 sweep
expect_text out "left news/1.mxf: it's in use"
exec 7>&-

# So does one whose copy can't be read back from the disk, and that failure doesn't count as a use.
mkdir broken
printf '#!/bin/sh\nexit 1\n' > broken/dd
chmod +x broken/dd
(PATH=$PWD/broken:$PATH; shelve 1 sweep)
expect_text err "can't be verified"

# This dd plays a disk that holds other bytes than the cache did, so the copy has to be read after it.
printf '#!/bin/sh\nchmod u+w /dev/stdin\nprintf damage 1<> /dev/stdin\n' > broken/dd
(PATH=$PWD/broken:$PATH; shelve 1 sweep)
expect_text err "didn't read back the same"

# Nor does an audit or a folder's recall count as one, though both look for placeholders.
shelve 0 audit --deep
shelve 0 recall fast

shelve 3 sweep
expect_text out 'stored news/1.mxf (3.0 MB)'
expect_text fast/news/1.mxf 'shelve placeholder'
cmp original fast/news/today.mxf
cmp original fast/news/watched.mxf
digest=$(sha256sum < original | cut -c1-64)
stored=slow/footage/$(echo "$digest" | cut -c1-2)/$digest
cmp original "$stored"

# A copy of the placeholder recalls the footage too, with its permissions and its date.
cp -p fast/news/1.mxf 'fast/समाचार 1.mxf'
shelve 0 recall 'fast/समाचार 1.mxf' fast/news
cmp original 'fast/समाचार 1.mxf'
cmp original fast/news/1.mxf
stat -c '%a %y' fast/news/1.mxf > out
expect_text out '640 2020-01-02 03:04:05.678'
shelve 0 audit --deep

# Neither a rename nor a save that replaces the file ends its grace period.
mv 'fast/समाचार 1.mxf' fast/renamed.mxf
cp original edited
echo 'new credits' >> edited
mv edited fast/news/1.mxf
touch -d 2020-01-01 fast/renamed.mxf fast/news/1.mxf
shelve 3 sweep
expect_text out 'in a grace period: 2 files'

# Nor does a save in a folder that has just been moved, and the folder's other files gain nothing.
mkdir fast/2020
mv fast/news fast/2020/bulletins
cp fast/2020/bulletins/1.mxf edited
mv edited fast/2020/bulletins/1.mxf
cp original fast/2020/bulletins/2.mxf
touch -d 2020-01-01 fast/2020/bulletins/[12].mxf
shelve 3 sweep
expect_text out 'stored 2020/bulletins/2.mxf'
expect_text out 'in a grace period: 2 files'

rm fast/renamed.mxf fast/2020/bulletins/2.mxf
shelve 1 audit
expect_text out "unreferenced: ${stored#slow/} (3.0 MB), stored from news/1.mxf"

# A draft whose note is damaged is kept, and blocks nothing.
printf '{"path":"a.m' > fast/.shelve/work/note.json
echo 'an edit' > fast/.shelve/work/draft
shelve 3 sweep
expect_text err 'was rescued as fast/.shelve/rescued/1'
expect_text fast/.shelve/rescued/1 'an edit'

# Neither a hold nor a listing makes an episode look used, so a hold that's far off lets it go.
mkdir -p fast/reruns/old
head -c 2000000 /dev/urandom > rerun
cp rerun fast/reruns/old/1.mxf
touch -d 2020-01-01 fast/reruns/old/1.mxf
shelve 0 hold fast/reruns fast/reruns/old/1.mxf --forever
shelve 0 holds
shelve 3 sweep
expect_text out 'held: 1 file'
shelve 0 release fast/reruns fast/reruns/old/1.mxf
shelve 0 hold fast/reruns/old/1.mxf --from 2099-03-01 --forever
shelve 3 sweep
expect_text out 'stored reruns/old/1.mxf'

# The hold follows its placeholder, and a sweep recalls the copy that arrives in a held folder.
mkdir fast/idents
shelve 0 hold fast/idents --forever
mv fast/reruns/old/1.mxf fast/reruns/old/2.mxf
mv fast/idents fast/logos
cp fast/reruns/old/2.mxf fast/logos/copy.mxf
shelve 3 sweep
cmp rerun fast/logos/copy.mxf
shelve 0 holds
expect_text out 'logos/ for good: ready'
expect_text out 'reruns/old/2.mxf from 2099-03-01 for good: 1 in storage'

# A gone hold is released by its listed name, or by a path from any folder.
rm -r fast/logos fast/reruns/old
shelve 1 holds
shelve 0 release logos/
(cd fast/reruns; "$PROGRAM" .. ../../slow release old/2.mxf) > out
expect_text out 'released reruns/old/2.mxf'

# It's always a later day in the first of these zones than in the second.
day=$(TZ=WEST+12 date +%F)
(export TZ=EAST-14; shelve 2 hold fast/reruns --until "$day")

mkfifo fast/pipe
shelve 1 hold fast/pipe --forever

shelve 1 store fast/pipe
expect_text err 'not an episode'

# A dry run of store doesn't make an episode look used.
mkdir fast/series
for name in 1 2 3; do cp original fast/series/$name.mxf; done
touch -a -d 2020-01-01 fast/series/1.mxf
shelve 0 store fast/series --dry-run
stat -c %x fast/series/1.mxf > out
expect_text out 2020-01-01

# Store takes episodes that have just arrived, but not one that's being written or has another name.
mkfifo fast/series/pipe
ln fast/series/2.mxf fast/second-name.mxf
exec 7>> fast/series/3.mxf
shelve 1 store fast/series
expect_text out 'stored series/1.mxf (3.0 MB)'
expect_text err "series/2.mxf: it's hard-linked"
expect_text err "series/3.mxf: it's open for writing"
exec 7>&-
rm fast/second-name.mxf

# It verifies each copy, as a sweep does.
echo 'new credits' >> fast/series/3.mxf
(PATH=$PWD/broken:$PATH; shelve 1 store fast/series/3.mxf)
expect_text err "didn't read back the same"
cp fast/series/3.mxf edited
(cd fast/series; "$PROGRAM" .. ../../slow store .) > out
expect_text out 'stored series/3.mxf'
shelve 0 recall fast/series
cmp edited fast/series/3.mxf
