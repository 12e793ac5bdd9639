"""Lets a function of ours take a built-in's place, without the program being able to tell."""
import types

TAKES_ANY_ARGUMENTS = 0x3  # METH_VARARGS | METH_KEYWORDS


def disguised(function, built_in):
    """Returns a true built-in function, named and documented like that one, which calls ours.

    Only C can make one. Its C code is PyObject_Call, which calls the module that it belongs to.
    """
    import ctypes  # This takes a few milliseconds, and most runs don't need it.

    class Definition(ctypes.Structure):  # PyMethodDef
        _fields_ = [
            ("name", ctypes.c_char_p), ("code", ctypes.c_void_p), ("flags", ctypes.c_int),
            ("doc", ctypes.c_char_p),
        ]

    class Module(types.ModuleType):
        __call__ = staticmethod(function)

    name, doc = built_in.__name__, built_in.__doc__
    if signature := built_in.__text_signature__:
        doc = f"{name}{signature}\n--\n\n{doc}"
    code = ctypes.cast(ctypes.pythonapi.PyObject_Call, ctypes.c_void_p)
    module = Module(built_in.__self__.__name__)

    # The new function keeps its module alive, and so its definition.
    module.definition = Definition(name.encode(), code, TAKES_ANY_ARGUMENTS, doc.encode())
    make = ctypes.pythonapi.PyCFunction_NewEx
    make.argtypes = [ctypes.POINTER(Definition), ctypes.py_object, ctypes.py_object]
    make.restype = ctypes.py_object
    return make(module.definition, module, built_in.__module__)
