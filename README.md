# slotmap

Maps the 2-megabit circuits at an SDH/SONET gateway from their K-L-M addresses onto SONET slots.
