# An import script goes wrong after its second edit, and a moderator rolls it back.
nodes taipei taichung tainan
contributor mei at taipei
contributor importer at taichung
contributor hao at tainan
moderator lin at taipei

set importer daan-library address 臺北市大安區辛亥路三段223號
set importer tainan-park toilets 4
set mei daan-library hours 08:30-21:00
settle

# The errors spread, and hao adds to a record that's already wrong.
set importer daan-library hours 00:00-00:00
set importer tainan-park toilets 400
settle
set hao tainan-park note bring your own paper for all 400

# The notice can't reach taichung, where the script is still running.
partition taichung
distrust lin importer after 2
clear importer daan-library address
wait 50
show taichung

# At the end, the network heals. The last bad edit reaches taipei after the notice.
