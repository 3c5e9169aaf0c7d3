defect,same_as
cannot-leave-menu,menu-trap
logo-unnamed,logo-no-alt
