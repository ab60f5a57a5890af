#!/bin/sh
# Proves, releases and runs some new programs that import the package, as its users would. Run it
# from the project's folder. Nothing is kept from an earlier run, so it takes a few minutes.
set -e

. test/helpers/importer.sh

release_readme_example
stet prove --thorough
stet prove deps

readme_block stet | sed 's/fast_pages: 16 }/&, max_wait: 12ms/' >"$work/limited.stet"
release limited "$work/limited.stet"
out/program >"$work/printed"
diff - "$work/printed" <<END
1712 of 11250 sectors fit in fast blocks
from sector  in use  µs each  longest µs  MB/s  slowest pace
          0       0     50.0          50  81.9  landing in fast blocks
      1,712   1,712    200.0         200  20.5  the fast area is full
      1,820   1,820    258.7       5,660  15.8  waiting for fast blocks to be folded

sector 0 holds 7, and there's room for 1440 again
END

readme_block stet | sed 's/drive.write(sector, [^}]*)/&; drive.set_fast_share(50)/' >"$work/same_share.stet"
readme_block stet | sed 's/fast_pages: 16 } })/fast_pages: 16 }, fast_share: 10 }); drive.set_fast_share(50)/' \
  >"$work/first_share.stet"
for name in same_share first_share; do
  grep -q set_fast_share "$work/$name.stet"
  release $name "$work/$name.stet"
  out/program >"$work/printed"
  readme_block text | diff - "$work/printed"
done

release own_claim "$package/slow/importers/own_claim.stet"
out/program >"$work/printed"
echo 50 | diff - "$work/printed"

release read_back "$package/slow/importers/read_back.stet"
out/program >"$work/printed"
echo abcd | diff - "$work/printed"

release every_call "$package/slow/importers/every_call.stet"
printf '%s\n' '256 16' 'write 0 1 7' used 'trim 0 1' used | out/program >"$work/printed"
printf '%s\n' 'fast 50' 1 0 | diff - "$work/printed"
printf '%s\n' '256 16' 'write 0 1 7' 'set_fast_share 0' fast_share | out/program >"$work/printed"
printf '%s\n' 'fast 50' 210 0 | diff - "$work/printed"

echo "All the programs were proved and released."
