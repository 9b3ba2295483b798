// How much of one pile the plant can put in a blend.
import ./shares { Share }
import ./units { Stock }

// A blank restricts nothing. The least may be above the most while they're being retyped.
pub data Supply { stock: Stock? = none, least: Share? = none, most: Share? = none }
