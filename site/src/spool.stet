// A little spool of yarn, which shows a dye beside its name.
import ./weaving/dyes { Dye }

pub view Spool(dye: Dye) {
  <span class="spool" style.background-color="{dye.color()}"></span>
}
