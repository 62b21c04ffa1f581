// The studies that come with the page. Each is drawn with a letter for every cell, and each of its
// inks lists the letters that it covers.
import ./color { Color, Strength }
import ./design { Design, Ink }
import ./grid
import ./pigments { Pigment }

pub fn all() -> List<Design> { [fuji(), carp(), gate()] }

pub fn blank() -> Design {
  shelf: List<Pigment> = [:vermilion, :gamboge, :dayflower, :sumi]
  Design { title: "Untitled study", inks: shelf.map(pigment => pigment.ink([])) }
}

fn ink(name: Str, hex: Str, strength: Strength, drawing: Str, letters: Str) -> Ink {
  cells = drawing.replace("\n", "")
  pigment = Color.parse(hex) else panic("a sample has a bad color")
  Ink { name, pigment, strength, area: grid.area_where(cell => letters.bytes.has(cells[cell])) }
}

pub fn fuji() -> Design {
  cells = """
    oooooooooooooooooooooooooooooooooooooooooooooooo
    oooooooooooooooooooooooooooooooooooooooooooooooo
    ooooooooooooooooooooooooooo--------------a------
    oooooooooooo------------------------a---aaa---##
    -----------------------------------aaa---a-###--
    ------------------------------------a----##-#---
    ----------------------------------a-#####--#-a--
    --------------------------...----aaa---a---#aaa-
    --------------------------...-----a---aaa-#--a--
    ----------%%-------------.....---------a-#------
    --------%%%%%%----------......------------a-----
    -------%%%%%%%%--------.:...:.-+---------aaa----
    =======%%%%%%%%=======:.::.::.::-+========a=====
    ------%%%%%%%%%%----::::::.::::+++++------------
    ======%%%%%%%%%%===::::::::::::+++++..........==
    =======%%%%%%%%===:::::::::::::::...............
    =======%%%%%%%%=::::::::::::::::++++++++========
    ===...............:::::::::::::::++++++++=======
    ======.................:::::::::::+++++++++=====
    ===========::::::::::::::::::::::++++++++++++===
    =========::x:::::::::::::xx:::::::+++++++++++++=
    =======::xxxxx::::::::::xxxx:::::::+++xxxxx+++++
    x===xx::xxxxxxxx:xx::::xxxxxxxxxx:+++xxxxxxxxxxx
    xxxxxxxxxxxxxxxxxxxxxxxxxxxxxxxxxxxxxxxxxxxxxxxx
    ------------...#--------------------------------
    -----------....#--------------------------------
    -----------....#----------*******---------------
    -*****-----....#-------------------------b----b-
    --------#------#-#----********--------b--b--b-b-
    ---------########-------------------b-b--b--bb-b
    -----***************----------------b--b-b-b-b-b
    ******************************-------b-b-b-b-b-b
    """
  Design {
    title: "Fuji at dawn",
    inks: [
      ink("Dawn yellow", "#f5c542", 42, cells, "=x%"),
      ink("Dayflower blue", "#4aa5e6", 48, cells, "-o+*#b"),
      ink("Indigo", "#27508f", 65, cells, "o"),
      ink("Vermilion", "#e8482b", 80, cells, "%"),
      ink("Iron red", "#c2502f", 80, cells, ":+"),
      ink("Pine green", "#2f7d68", 80, cells, "x"),
      ink("Plum pink", "#f2608e", 62, cells, "a"),
      ink("Ripple blue", "#2f6fb0", 50, cells, "*"),
      ink("Reed green", "#5c7a1e", 85, cells, "b"),
      ink("Sumi black", "#221e20", 90, cells, "#"),
    ],
  }
}

fn carp() -> Design {
  cells = """
    -------------ooo--------------------------------
    ---ooooo----ooooo--------------------------#----
    --ooooooo---ooooo--------------------------#----
    -ooooooooo--o-ooo-----------------------#######-
    -ooooooooo----oo--------------------------###---
    -ooooooooo--------------------------------###---
    -ooooo-ooo-------------------------------#---#--
    -oooooo--o--------------------------------------
    --ooooo----------*------------------------------
    ---ooooo--------***----xxxx....-----------------
    ----------------**--.xxxxxxx...xx---------------
    ----------------**...xxxxxxx...xxxx-------------
    ----------------*..a.xxxxxx....xxxx.------------
    ----------------......xxxx..aa.xxx...*----------
    ------======---............++++++++...******----
    ----===-------.xxx.......++++++++++++.******----
    ---==--------.xxxxx....+++++--------+***--------
    --=----=====.axxxxx.aa***+-----------***--------
    -==--==-----...xxx..*****-------------**--------
    -=--==-----.......+++++**-------------***-------
    ==--=---===-...a+++++------------------*--------
    =--=---=---=+.+++++------------%----------------
    =--=--=------++++-----------%-%%%-%-----:::-----
    =--=--=-------+--------------%%%%%-----::::::---
    =--=--=-----=--=------------%%%b%%%-----::::::--
    =--=---=---=---=-----------%%%bbb%%%----::::::--
    ==--=---===---=------:::----%%%b%%%-:::--::::::-
    -=--==-------==-----:::-:----%%%%%--:::::::::::-
    -==--==-----==------:::::---%-%%%-%-:::::::::::-
    --=----=====--------:::::------%-----:::::::::--
    ---==----------------:::-------------:::::::::--
    ----===-------------------------------:::::::---
    """
  Design {
    title: "Carp and lotus",
    inks: [
      ink("Pond blue", "#4fa3bd", 60, cells, "-:o=+"),
      ink("Shadow indigo", "#27508f", 45, cells, "+"),
      ink("Ripple blue", "#2f6fb0", 30, cells, "="),
      ink("Gamboge", "#e8cf2a", 80, cells, "o"),
      ink("Leaf green", "#7aa832", 75, cells, ":"),
      ink("Persimmon", "#f59a4a", 50, cells, "x*"),
      ink("Vermilion", "#e8482b", 80, cells, "x"),
      ink("Lotus pink", "#ee6f96", 50, cells, "%b"),
      ink("Pollen", "#ffd21f", 90, cells, "b"),
      ink("Maple red", "#c22f2f", 85, cells, "#"),
      ink("Sumi black", "#221e20", 90, cells, "a"),
    ],
  }
}

fn gate() -> Design {
  cells = """
    oooooooooooooooooooooooooooooooooooooooooooooooo
    ooo.ooooooooo.oooooooooooooooooooooooooooooooooo
    oooooooooooooooooooo.oooooooooooooooooooooooo.oo
    oooooooooooooooooooooooooooooooooooo+++ooooooooo
    %%%%%%%%%%%ooooooooooooooo.ooooooo+++++++ooooooo
    ooooo%%%%%%%%%%%oooooooooooooooooo+++++++ooooooo
    ooooooooooooooooooooooooooooooooo+++++++++oooooo
    ---------------------------------+++++++++------
    oooofffoooooooooooooooooooofffooo+++++++++oooooo
    -----************************-----++++eeeddddddd
    ------======================-----deeeeeeeddd----
    ----------==----==----==------------+++---------
    ----------==----==----==------------------------
    --------==================----------------------
    ----------==----**----==------------------------
    ----------==----aa----==------------------------
    ----------==---aaaa---==------------------------
    ----------==---aaaa---==-----------------xxxxx--
    ----------==---aaaa---==---------------xxxxxxxxx
    xxxx------==----aa----==--------------xxxxxxxxxx
    xxxxxx----==----------==------------xxxxxxxxxxxx
    xxxxxxxxxx==----------==---------xxxxxxxxxxxxxxx
    ::::::::::==::::::::::==::::::::::::::::::::::::
    ::::::::::==::::::::::==::::::::::::::::::::::::
    :::::::::bggb::::::::bggb:::::::::#######:::::::
    :::::::::bbbb::::::::bbbb:::::::::::::::::::::::
    :::::::::::::::::::::::::::::::::::######:::::::
    ::::::::::cc::::::::::cc::::::::::::::::::::::::
    :::::::::::cc::::::::::cc::::::::::####:::::::::
    ::::::::::::::::::::::::::::::::::::::::::::::::
    ::::::::::cc::::::::::cc:::::::::::::##:::::::::
    ::::::::::::::::::::::::::::::::::::::::::::::::
    """
  Design {
    title: "Moon over the gate",
    inks: [
      ink("Evening blue", "#4a7fc0", 60, cells, "-:ox*%bcdf"),
      ink("Night indigo", "#27407f", 55, cells, "o%f"),
      ink("Sea green", "#2a8a8a", 60, cells, ":b"),
      ink("Moon yellow", "#f7d95c", 50, cells, "+e"),
      ink("Moonlight", "#f5e9a0", 60, cells, "#"),
      ink("Cloud violet", "#9a7fb5", 45, cells, "%de"),
      ink("Island green", "#2f5d50", 70, cells, "x"),
      ink("Vermilion", "#e8482b", 90, cells, "=cg"),
      ink("Lantern gold", "#ffb62e", 70, cells, "a"),
      ink("Sumi black", "#221e20", 90, cells, "*bfg"),
    ],
  }
}
